// A request, which becomes a statement at the same address once an officer issues it.
import ../../src/account
import ../../src/requests
import ../../src/statements
import ./issued_statement { IssuedStatement }
import ./layout { Shell }
import ./open_request { OpenRequest }

view StatementScreen(id: Text) at "/statements/{id}" in Shell {
  live is_officer = await Server.account.is_officer()
  live request = await Server.requests.one(id)
  live statement = await Server.statements.for_request(id)

  if @statement is some(statement) {
    <IssuedStatement statement={statement} site_id={@request.site_id}/>
  } else {
    <OpenRequest id={id} request={@request} is_officer={@is_officer}/>
  }
}

import icons { Icon }
import ../../src/people

// Goes after a client's name, for officers alone. A name can be made to end in an address, so this
// is drawn in a way that no name can be.
pub view ClientEmail(client_id: Text) {
  live reply = Server.people.confirmed_email(client_id)

  if @reply is some(email) {
    " "
    <span class="badge client-email">
      <Icon name={icons.mail}/>
      if email is some(address) { <bdi>{address}</bdi> } else { "No confirmed address" }
    </span>
  }
}

// How a request or a statement looks in a list.
import ../../share/oman_time
import ../../src/request_lists { ListedRequest }
import ./statement_warnings { WarningMarks }

pub view RequestList(requests: List<ListedRequest>) {
  <ul class="list requests">
    for request in requests {
      <li>
        <div>
          <a href="/statements/{request.id}">
            <bdi>{request.site}</bdi> ", {request.period.label()}"
          </a>
          <small>
            "Requested by " <bdi>{request.client}</bdi> " on {oman_time.text(request.made_at)}"
          </small>
        </div>
        if request.minutes is some(minutes) { <strong>{oman_time.hours_text(minutes)}</strong> }
        <RequestBadges request={request}/>
      </li>
    }
  </ul>
}

pub view RequestBadges(request: ListedRequest) {
  <span class="badges">
    match request.status {
      :waiting => <span class="badge warning">"Waiting"</span>
      :declined => <span class="badge danger">"Declined"</span>
      :issued => <span class="badge success">"Issued {request.number}"</span>
    }
    <WarningMarks warnings={request.warnings}/>
  </span>
}

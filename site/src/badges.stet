// The badges that say where a site or a closure stands, on whichever screen it's shown.
import ../../src/closures { Standing }
import ../../src/sites { Review }

pub view ReviewBadge(review: Review) {
  match review {
    :waiting => <span class="badge warning">"Waiting for approval"</span>
    :approved => <span class="badge success">"Approved"</span>
    :sent_back => <span class="badge danger">"Sent back"</span>
  }
}

pub view StandingBadge(standing: Standing) {
  match standing {
    :recorded => {}
    :corrected => <span class="badge">"Corrected"</span>
    :withdrawn => <span class="badge danger">"Withdrawn"</span>
  }
}

// How earlier releases saved a site. Keep this for as long as any data or backup has such rows.
import server/store
import ../share/filing { Filing }
import ./state { Approval, Objection, Site }

// `objection` was the newest reason, until the client sent a list in answer.
pub data SiteV1 {
  filing: Filing,
  sent_at: Moment,
  approval: Approval? = none,
  objection: Objection? = none,
  revision: Int = 1,
  earlier_objections: List<Objection> = [],
}

pub SiteV1 is store.Row

pub fn SiteV1.upgraded(self) -> Site {
  // No reason is lost, added or moved.
  claim every i, it in @earlier_objections { result.objections.get(i) == it }
  claim result.objections.get(@earlier_objections.size) == @objection
  claim result.objections.size <= @earlier_objections.size + 1

  Site {
    filing: @filing,
    sent_at: @sent_at,
    approval: @approval,
    revision: @revision,
    objections: if @objection is some(newest) {
      @earlier_objections + [newest]
    } else {
      @earlier_objections
    },
    is_sent_back: @objection is not none,
  }
}

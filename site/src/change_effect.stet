// What a waiting change to an approved list would do. It's for officers alone.
import ../../share/oman_time
import ../../src/route_changes { Effect }
import ../../src/sites { SiteVersion }

// It isn't awaited, since it's only advice, and mustn't hold up a decision.
pub view ChangeEffect(version: SiteVersion) {
  live reply = Server.route_changes.effect(version)

  <div id="effect" class="stack">
    <h3>"If this is approved"</h3>
    if @reply is some(some(effect)) {
      <EffectFacts effect={effect}/>
    } else if @reply.failure is some(error) {
      <p class="alert warning">"What it would do couldn't be worked out. {error.message}"</p>
    } else {
      <p class="muted">"Working out what it would do…"</p>
    }
  </div>
}

view EffectFacts(effect: Effect) {
  if effect.added_minutes == 0 and effect.removed_minutes == 0 and effect.flagged.is_empty() {
    <p>"It changes no hours in all the records, and flags no statement."</p>
  } else {
    <dl class="facts">
      <div>
        <dt>"Time cut off that it adds, in all the records"</dt>
        <dd>{oman_time.hours_text(effect.added_minutes)}</dd>
      </div>
      <div>
        <dt>"Time cut off that it takes away, in all the records"</dt>
        <dd>{oman_time.hours_text(effect.removed_minutes)}</dd>
      </div>
      <div class="whole-row">
        <dt>
          "Statements that it flags, for their routes or for a time before or after their days"
        </dt>
        <dd>
          if effect.flagged.is_empty() { "None" }
          for i, statement in effect.flagged {
            if i > 0 { ", " }
            <a href="/statements/{statement.id}">{statement.number}</a>
          }
        </dd>
      </div>
    </dl>
  }
}

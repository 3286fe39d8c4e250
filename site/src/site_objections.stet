import ../../share/oman_time
import ../../src/sites { ShownObjection }

// These aren't part of the unapproved list, since a client can go back to the approved one.
pub view Objections(objections: List<ShownObjection>) {
  <div id="objections" class="alert warning">
    <strong>"Why an approval was withdrawn, or a list was sent back"</strong>
    <ol>
      for i, objection in objections key i {
        <li>
          <bdi>{objection.officer}</bdi>
          " wrote on {oman_time.text(objection.at)}: “"
          <bdi>{objection.reason}</bdi>
          "”"
        </li>
      }
    </ol>
  </div>
}

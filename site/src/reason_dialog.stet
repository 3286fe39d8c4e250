import widgets/dialog
import ../../share/wording { Reason }

// Asks an officer why, before they refuse or withdraw something. It stays open if that fails.
pub view ReasonDialog(title: Str, detail: Str, accept: Str, on.accept: Reason, on.close) {
  fn send(reason: Reason) {
    await on.accept(reason)
    await on.close()
  }

  <dialog.Dialog aria-label={title} on.close={on.close()}>
    <form on.submit={await send(form)}>
      <h2>{title}</h2>
      <p class="muted">{detail}</p>
      <div><label>"Reason" <textarea name="reason" required autofocus></textarea></label></div>
      <footer>
        <button type="button" on.click={on.close()}>"Cancel"</button>
        <button class="danger">{accept}</button>
      </footer>
    </form>
  </dialog.Dialog>
}

// Flagging a doubt, and showing those that are waiting.
import icons { Icon }
import widgets/dialog
import widgets/toasts
import ../../src/doubts
import ../../src/pages { OpenPage }
import ./remark_text { RemarkText }
import ./words

pub view WaitingDoubts(page: OpenPage) {
  if page.doubts.is_empty() { return }

  <div class="doubts" role="note">
    <h2><Icon name={icons.flag}/>"This page may be wrong"</h2>
    for i, doubt in page.doubts key i {
      <div class="doubt">
        <p><RemarkText remark={doubt.reason}/></p>
        <small class="muted">"{doubt.name}, {words.relative(doubt.day, page.today)}"</small>
      </div>
    }
  </div>
}

pub view FlagButton(id: Str) {
  var is_open = false

  <button on.click={@is_open = true}><Icon name={icons.flag}/>"Flag a doubt"</button>
  if @is_open { <FlagDialog id={id} on.close={@is_open = false}/> }
}

view FlagDialog(id: Str, on.close) {
  <dialog.Dialog aria-label="Your doubt" on.close={on.close()}>
    <form
      on.submit={
        await Server.doubts.flag(id, form)
        toasts.show("Thank you. This page is now due for checking.", kind: :success)
        on.close()
      }
    >
      <h2>"Your doubt"</h2>
      <label>"What seems wrong?" <textarea name="reason" rows="4" autofocus></textarea></label>
      <p class="muted">
        "You needn't be sure. The page goes to the checkers at once, and other readers will see what you wrote, with your name."
      </p>
      <footer>
        <button type="button" on.click={on.close()}>"Cancel"</button>
        <button class="primary">"Send to the checkers"</button>
      </footer>
    </form>
  </dialog.Dialog>
}

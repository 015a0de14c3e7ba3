// What a checker can do with a page besides checking it.
import calls
import editing { Draft }
import icons { Icon }
import widgets/dialog
import widgets/menus
import ../../share/wording { TypedTopic }
import ../../src/archive
import ../../src/pages { OpenPage }
import ./editor { TopicField }

pub view PageMenu(page: OpenPage) {
  live decision = calls.deciding_on(page.version)
  var is_moving = false

  <menus.Menu class="ghost icon" aria-label="More for this page">
    view label() { <Icon name={icons.ellipsis}/> }
    <menus.MenuItem on.click={@is_moving = true}>
      <Icon name={icons.folder_input}/>"Move to another topic"
    </menus.MenuItem>
    <menus.MenuItem
      on.click={
        detail =
          "Readers won't see it, and it won't come up for checking. Any checker can restore it."
        if await dialog.confirm("Archive this page?", detail: detail, accept: "Archive it") {
          await Server.archive.put_away(@decision.seen)
        }
      }
    >
      <Icon name={icons.archive}/>
      "Archive"
    </menus.MenuItem>
  </menus.Menu>
  if @is_moving { <MoveDialog page={page} on.close={@is_moving = false}/> }
}

view MoveDialog(page: OpenPage, on.close) {
  var draft = Draft.of(TypedTopic(page.summary.topic))

  <dialog.Dialog aria-label="Move this page" on.close={on.close()}>
    <form
      edits={edit @draft}
      key={page.version.id}
      on.submit={
        await Server.pages.move(page.version.id, form)
        on.close()
      }
    >
      <h2>"Move this page"</h2>
      <p class="muted">"This isn't a correction, so its interval stays as it is."</p>
      <TopicField topic={edit @draft}/>
      <footer>
        <button type="button" on.click={on.close()}>"Cancel"</button>
        <button class="primary">"Move"</button>
      </footer>
    </form>
  </dialog.Dialog>
}

pub view RestorePanel(page: OpenPage) {
  live decision = calls.deciding_on(page.version)

  <div class="card stack">
    <h2>"This page is archived"</h2>
    <p class="muted">"Only checkers can see it, and it doesn't come up for checking."</p>
    <button on.click={await Server.archive.restore(@decision.seen)}>
      <Icon name={icons.archive_restore}/>"Restore it"
    </button>
  </div>
}

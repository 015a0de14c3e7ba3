// Where a checker puts a page right.
import calls { Edit }
import drafts
import editing { Draft }
import router
import widgets/toasts
import ../../share/wording { Note, Wording }
import ../../src/history { Event }
import ../../src/pages { OpenPage }
import ../../src/reviews
import ./differences { Differences }
import ./doubt_views { WaitingDoubts }
import ./editor { BodyField }
import ./layout { Field }
import ./shell { Shell }
import ./words

view CorrectScreen(id: Text) at "/pages/{id}/correct" in Shell {
  live page = await Server.pages.open(id)
  live events = await Server.history.of_page(id)
  live last_correction = @events.last_where(event => event.action is :corrected)

  <title>"Correct {@page.summary.title}"</title>
  <main class="flow narrow">
    if @page.choices is some(choices) {
      <header>
        <hgroup>
          <h1>"Correct this page"</h1>
          <p>
            "{words.effect(@page.summary.interval, choices.if_corrected)} Readers see your change at once, and a colleague confirms it when it's next due."
          </p>
        </hgroup>
      </header>
      <WaitingDoubts page={@page}/>
      <CorrectionForm page={@page} last_correction={@last_correction}/>
    } else {
      <h1>"You can't correct this page."</h1>
      <a href="/pages/{id}">"Back to the page"</a>
    }
  </main>
}

view CorrectionForm(page: OpenPage, last_correction: Event?) {
  live id = page.version.id
  live decision = calls.deciding_on(page.times_doubted)
  var draft = Draft.of(page.wording)

  // The page's wording when this form was opened, or last sent.
  var known_wording = page.wording

  // A draft that's put back after a reload may be older than this screen. The only sign of that is
  // that the form stops her press to show what has changed, and it has no event for doing so. So a
  // press counts as stopped until it gets as far as `send`.
  var was_press_stopped = false

  live is_overtaken = @known_wording != page.wording or @was_press_stopped

  fn send(change: Edit<Wording>, note: Note = "") {
    @was_press_stopped = false
    @known_wording = page.wording
    _ = await Server.reviews.correct(@id, @decision.seen, change, note)
  }

  <form
    edits={edit @draft}
    key={@id}
    on.submit={
      // A field that doesn't fit stops the press too, but not because of a colleague.
      if @draft.value() is not none { @was_press_stopped = true }
      await send(form)
      toasts.show("Corrected. Thank you for fixing it.", kind: :success)
      router.return_to("/pages/{@id}")
    }
  >
    <Field label="Title" value={edit @draft.title}/>
    <BodyField body={edit @draft.body}/>
    if @is_overtaken and last_correction is some(correction) {
      <Differences
        saved={page.wording}
        correction={correction}
        title={@draft.title.text()}
        body={@draft.body.text()}
      />
    }
    <Field
      label="What did you fix?"
      name="note"
      autocomplete="off"
      placeholder="Optional. Everyone can read this in the page's history."
    />
    <drafts.Autosave name="correction"/>
    <footer>
      <button
        type="button"
        on.click={
          form.reset()
          router.return_to("/pages/{@id}")
        }
      >
        "Cancel"
      </button>
      <button class="primary">"Save correction"</button>
    </footer>
  </form>
}

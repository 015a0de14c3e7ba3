// Where a checker puts a page right.
import calls
import drafts
import editing { Draft }
import router
import widgets/toasts
import ../../src/pages { Choices, OpenPage }
import ../../src/reviews
import ./doubt_views { OpenDoubts }
import ./editor { BodyField }
import ./layout { Field }
import ./shell { Shell }
import ./words

view CorrectScreen(id: Text) at "/pages/{id}/correct" in Shell {
  live page = await Server.pages.open(id)

  <title>"Correct {@page.summary.title}"</title>
  <main class="flow narrow">
    if @page.choices is some(choices) {
      <header>
        <hgroup>
          <h1>"Correct this page"</h1>
          <p>
            "{words.effect(@page.summary.interval, choices.if_corrected)} Readers see your change at once, and a colleague confirms it when it's next due."
          </p>
        </hgroup>
      </header>
      <OpenDoubts page={@page}/>
      <CorrectionForm page={@page}/>
    } else {
      <h1>"You can't correct this page."</h1>
      <a href="/pages/{id}">"Back to the page"</a>
    }
  </main>
}

view CorrectionForm(page: OpenPage) {
  live id = page.version.id
  live decision = calls.deciding_on(page.times_doubted)
  var draft = Draft.of(page.wording)

  <form
    edits={edit @draft}
    key={@id}
    on.submit={
      await Server.reviews.correct(@id, @decision.seen, form)
      toasts.show("Corrected. Thank you for fixing it.", kind: :success)
      router.return_to("/pages/{@id}")
    }
  >
    <Field label="Title" value={edit @draft.title}/>
    <BodyField body={edit @draft.body}/>
    <Field
      label="What did you fix?"
      name="note"
      autocomplete="off"
      placeholder="Optional. Everyone can read this in the page's history."
    />
    <drafts.Autosave name="correction"/>
    <footer>
      <button
        type="button"
        on.click={
          form.reset()
          router.return_to("/pages/{@id}")
        }
      >
        "Cancel"
      </button>
      <button class="primary">"Save correction"</button>
    </footer>
  </form>
}

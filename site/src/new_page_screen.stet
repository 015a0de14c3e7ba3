// Where a checker writes a new page.
import drafts
import editing { Draft }
import router
import ../../src/office
import ../../src/pages { NewPage }
import ./editor { BodyField, TopicField }
import ./layout { Field }
import ./shell { Shell }
import ./words

view NewPageScreen() at "/new" in Shell {
  live limits = await Server.office.limits()
  var draft = Draft<NewPage>.blank()

  <title>"New page"</title>
  <main class="flow narrow">
    <header>
      <hgroup>
        <h1>"New page"</h1>
        <p>
          "Everyone can read it at once. Its first check will be in {words.days(@limits.starting)}."
        </p>
      </hgroup>
    </header>
    <form
      edits={edit @draft}
      key="new"
      on.submit={
        id = await Server.pages.add(form)
        router.replace("/pages/{id}")
      }
    >
      <div class="columns">
        <div class="wide"><Field label="Title" value={edit @draft.wording.title} autofocus/></div>
        <TopicField topic={edit @draft.topic}/>
      </div>
      <BodyField body={edit @draft.wording.body}/>
      <drafts.Autosave name="new page"/>
      <footer>
        <button
          type="button"
          on.click={
            form.reset()
            router.push("/")
          }
        >
          "Cancel"
        </button>
        <button class="primary">"Add page"</button>
      </footer>
    </form>
  </main>
}

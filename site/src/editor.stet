// The fields in which a page is written.
import editing { Draft }
import text_search
import widgets/combobox
import widgets/tabs
import ../../share/wording { Body, TypedTopic }
import ../../src/library
import ./prose { Prose }

table Pane | label: Str {
  write    | "Write"
  preview  | "Preview"
}

pub view BodyField(edit body: Draft<Body>) {
  var pane = Pane.write

  <div class="body-field">
    <tabs.Tabs
      id="body"
      aria-label="Write or preview"
      items={Pane.all}
      selected={@pane}
      on.select={@pane = value}
    >
      view label(choice) { {choice.label} }
    </tabs.Tabs>
    <tabs.Panel id="body">
      <div hidden={@pane != :write}>
        <textarea aria-label="Text of the page" rows="14" value={edit @body}></textarea>
        <small class="muted marks">
          for mark in ["# Heading", "1. Step", "- Bullet", "> Note", "**bold**", "`code`"] {
            <code>{mark}</code>
          }
        </small>
      </div>
      if @pane is :preview {
        <div class="card preview"><Prose body={@body.text()}/></div>
      }
    </tabs.Panel>
  </div>
}

// Suggests the topics that are in use, and takes a new one too.
pub view TopicField(edit topic: Draft<TypedTopic>) {
  live known = Server.library.topics()
  live matches = (@known else []).filter(name => text_search.contains(name, @topic.text()))

  <div>
    <label>
      "Topic"
      <combobox.Combobox
        aria-label="Topic"
        form-part={edit @topic}
        text={@topic.text()}
        options={@matches}
        on.input={editing.enter(edit @topic, value)}
        on.pick={editing.enter(edit @topic, value)}
      >
        view row(name) { {name} }
      </combobox.Combobox>
    </label>
  </div>
}

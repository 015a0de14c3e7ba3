// The topics, and who keeps each. Checkers read this, and admins change it.
import text_search
import extra/data_table
import widgets/combobox { Option }
import widgets/dialog
import ../../share/topic_names { tidied, topic_key }
import ../../share/wording { Topic }
import ../../src/account
import ../../src/topics { Checker, KeptTopic }
import ./layout { Field }
import ./shell { Shell }

view TopicsScreen() at "/topics" in Shell {
  live me = await Server.account.me()
  live listed = await Server.topics.list()

  <title>"Topics"</title>
  <main class="flow">
    <header>
      <hgroup>
        <h1>"Topics"</h1>
        <p>"A due page goes to its topic's keepers first, and to every checker after a week."</p>
      </hgroup>
    </header>
    if @me.is_admin { <EditableTable listed={@listed}/> } else { <TopicTable listed={@listed}/> }
  </main>
}

view EditableTable(listed: List<KeptTopic>) {
  live candidates = Server.topics.candidates()
  var renaming: Topic? = none

  <TopicTable
    listed={listed}
    may_change={true}
    candidates={@candidates}
    on.rename={@renaming = value}
  />
  if @renaming is some(topic) {
    <RenameDialog topic={topic} listed={listed} on.close={@renaming = none}/>
  }
}

view TopicTable(
  listed: List<KeptTopic>,
  may_change: Bool = false,
  candidates: List<Checker>? = none,
  on.rename: Topic,
) {
  live columns = [
    data_table.column("name", "Topic", cell_class: "wrap"),
    data_table.column("keepers", "Keepers", cell_class: "wrap", has_data: false),
    data_table.column("in_use", "Pages in use", numeric: true),
    data_table.column("due", "Due", numeric: true),
  ]
  live table = data_table.table(listed, topic => topic.name, @columns)

  <data_table.Table table={@table} label="Topics" empty="There are no topics until a page has one.">
    view cell(topic, field) {
      match field {
        "name" => <span class="row">
          <strong>{topic.name}</strong>
          if may_change {
            <button class="small" aria-label="Rename {topic.name}" on.click={on.rename(topic.name)}>
              "Rename"
            </button>
          }
        </span>
        "in_use" => "{topic.in_use}"
        "due" => "{topic.due}"
        else => if may_change {
          <KeepersField topic={topic} candidates={candidates}/>
        } else if topic.keepers.is_empty() {
          <span class="muted">"No keeper"</span>
        } else {
          "{topic.keepers.map(keeper => keeper.name).join(", ")}"
        }
      }
    }
  </data_table.Table>
  if @table.page_count > 1 { <data_table.Footer table={@table}/> }
}

view RenameDialog(topic: Topic, listed: List<KeptTopic>, on.close) {
  var name: Text = topic
  live joined = listed.first_where(other => {
    topic_key(other.name) == topic_key(tidied(@name)) and topic_key(other.name) != topic_key(topic)
  })

  <dialog.Dialog aria-label="Rename this topic" on.close={on.close()}>
    <form
      on.submit={
        await Server.topics.rename(topic, @name, may_join: @joined is not none)
        on.close()
      }
    >
      <h2>"Rename {topic}"</h2>
      <p class="muted">
        "Its pages and its keepers move to the new name. Archived pages keep the old one."
      </p>
      <Field label="New name" name="name" autocomplete="off" value={edit @name}/>
      <div role="status">
        if @joined is some(other) {
          <p class="alert warning">
            "{topic} will join {other.name}, and the two will be one topic."
          </p>
        }
      </div>
      <footer>
        <button type="button" on.click={on.close()}>"Cancel"</button>
        <button class="primary">"Save"</button>
      </footer>
    </form>
  </dialog.Dialog>
}

fn option(checker: Checker) -> Option { Option { value: checker.id, label: checker.name } }

view KeepersField(topic: KeptTopic, candidates: List<Checker>?) {
  var typed = ""
  live chosen = topic.keepers.map(option)
  live options =
    candidates.map(all => all.filter(it => text_search.contains(it.name, @typed)).map(option))

  // Only the difference is sent, so that this can't undo another admin's change.
  action save(was: List<Option>, now: List<Option>) {
    queue if running

    for keeper in was.filter(it => not now.has(it)) {
      await Server.topics.remove_keeper(topic.name, keeper.value)
    }

    for keeper in now.filter(it => not was.has(it)) {
      await Server.topics.name_keeper(topic.name, keeper.value)
    }
  }

  <combobox.MultiSelect
    aria-label="Keepers of {topic.name}"
    placeholder="Name a keeper"
    chosen={@chosen}
    options={@options}
    no_options="No other checker matches."
    on.search={@typed = value}
    on.change={save(@chosen, value)}
  />
}

// The first screen, where anyone finds a page.
import icons { Icon }
import time { Date }
import extra/data_table
import ../../share/topic_names { topic_key }
import ../../src/account
import ../../src/library
import ../../src/summary { Summary }
import ./shell { Shell }
import ./status { StatusBadge }
import ./words

view LibraryScreen(edit search: Text = "", edit topic: Text = "") at "/" in Shell {
  live me = await Server.account.me()
  live topics = await Server.library.topics()
  live found = await Server.library.search(@search)
  live chosen_key = topic_key(@topic)
  live shown = @found.pages.filter(page => @topic == "" or topic_key(page.topic) == @chosen_key)

  <main class="flow">
    <header>
      <hgroup>
        <h1>"How do I…?"</h1>
        <p>"The office's how-to pages, and when each was last checked."</p>
      </hgroup>
      if @me.may_check {
        <a class="button ghost" href="/archive"><Icon name={icons.archive}/>"Archived pages"</a>
        <a class="button primary" href="/new"><Icon name={icons.plus}/>"New page"</a>
      }
    </header>
    if @topics.is_empty() {
      <NoPages is_admin={@me.is_admin}/>
    } else {
      <div class="stack">
        <input
          class="search"
          type="search"
          aria-label="Search"
          placeholder="Search titles and text"
          value={edit @search}
        />
        <TopicButtons topics={@topics} chosen={edit @topic}/>
        <PageTable key={(@search, @topic)} pages={@shown} today={@found.today}/>
      </div>
    }
  </main>
}

view NoPages(is_admin: Bool) {
  <div class="empty">
    <Icon name={icons.book_open}/>
    <h2>"There are no pages yet."</h2>
    if is_admin {
      <p>
        "Start by "
        <a href="/settings">"setting the limits"</a>
        " and "
        <a href="/people">"inviting your colleagues"</a>
        ". You'll need a second checker, since nobody confirms their own correction."
      </p>
    } else {
      <p>"They'll be listed here as the checkers write them."</p>
    }
  </div>
}

view TopicButtons(topics: List<Text>, edit chosen: Text) {
  <div class="topics" role="group" aria-label="Topics">
    <button class="small" aria-pressed={@chosen == ""} on.click={@chosen = ""}>"All topics"</button>
    for topic in topics {
      <button
        class="small"
        aria-pressed={topic_key(@chosen) == topic_key(topic)}
        on.click={@chosen = topic}
      >
        {topic}
      </button>
    }
  </div>
}

view PageTable(pages: List<Summary>, today: Date) {
  live columns = [
    data_table.column("title", "Page", cell_class: "wrap"),
    data_table.column("topic", "Topic"),
    data_table.column("last_checked", "Last checked"),
    data_table.column("status", "Status", cell_class: "card-top"),
  ]
  live table = data_table.table(pages, page => page.id, @columns)

  <data_table.Table table={@table} label="All pages" empty="No page matches that.">
    view cell(page, field) {
      match field {
        "title" => <a class="row-link" href="/pages/{page.id}">{page.title}</a>
        "topic" => "{page.topic}"
        "last_checked" => if page.last_checked is some(day) {
          "{words.relative(day, today)}"
        } else {
          "not yet"
        }
        else => <StatusBadge status={page.status}/>
      }
    }
  </data_table.Table>
  if @table.page_count > 1 { <data_table.Footer table={@table}/> }
}

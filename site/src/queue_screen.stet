// What checkers have to do today.
import icons { Icon }
import extra/data_table
import widgets/tabs
import ../../share/bars { Bar }
import ../../src/queue { Scope, Waiting, WaitingFor }
import ../../src/summary { Summary }
import ./shell { Shell }
import ./status { StatusBadge }
import ./words

view QueueScreen(edit list: Scope = :yours) at "/due" in Shell {
  live waiting = await Server.queue.due(@list)
  live next = await Server.queue.next_up()

  <title>"Due now"</title>
  <main class="flow">
    <header>
      <hgroup>
        <h1>"Due now"</h1>
        if @next.due_count > 0 { <p>{tally(@waiting)}</p> }
      </hgroup>
    </header>
    if @next.first is some(page) { <NextCard page={page}/> }
    <div>
      <tabs.Tabs
        id="queue"
        aria-label="Whose pages"
        items={Scope.all}
        selected={@list}
        on.select={@list = value}
      >
        view label(scope) {
          if scope is :yours { "Yours" } else { "All" }
        }
      </tabs.Tabs>
      <tabs.Panel id="queue">
        if @waiting.is_empty() {
          <NoPages others={@next.due_count}/>
        } else {
          <QueueTable key={@list} waiting={@waiting} scope={@list}/>
        }
      </tabs.Panel>
    </div>
  </main>
}

view NoPages(others: Int) {
  <div class="empty">
    <Icon name={icons.circle_check}/>
    if others == 0 {
      <h2>"Nothing is due"</h2>
      <p>"A page shows up here when its interval runs out, or when a reader doubts it."</p>
    } else {
      <h2>"Nothing is waiting for you"</h2>
      <a href="/due?list=everyones">
        "See the {others.with_noun("other page that's", "other pages that are")} due"
      </a>
    }
  </div>
}

fn tally(waiting: [Waiting]) -> Text {
  doubted = waiting.count(it => it.page.status is :doubted)
  total = "{waiting.size.with_noun("page", "pages")} to check"
  if doubted == 0 { total } else { "{total}, {doubted} in doubt" }
}

view NextCard(page: Summary) {
  <div class="card next">
    <div>
      <p class="eyebrow">"Next for you"</p>
      <h2>{page.title}</h2>
      <p class="muted">"{page.topic} · Fell due {words.from_today(page.days_left)}"</p>
    </div>
    <a class="button primary" href="/pages/{page.id}">
      "Check this page"<Icon name={icons.arrow_right}/>
    </a>
  </div>
}

view QueueTable(waiting: List<Waiting>, scope: Scope) {
  live columns = [
    data_table.column("page.title", "Page", cell_class: "wrap"),
    data_table.column("page.topic", "Topic"),
    data_table.column("page.due_on", "Fell due"),
    data_table.column("page.interval", "Interval"),
    data_table.column("waiting_for", "Waiting for", cell_class: "wrap", has_data: false),
    data_table.column("page.status", "Status", cell_class: "card-top"),
  ].filter(column => scope is :everyones or column.field != "waiting_for")
  live table = data_table.table(waiting, it => it.page.id, @columns)

  <data_table.Table table={@table} label="Pages that are due">
    view cell(row, field) {
      match field {
        "page.title" => {
          <a class="row-link" href="/pages/{row.page.id}">{row.page.title}</a>
          if row.bar is some(bar) {
            <small class="under">"{own_part(bar)}, for a colleague to confirm"</small>
          }
          if scope is :yours and row.waiting_for is :nobody_left {
            <div><Awaited whom={row.waiting_for}/></div>
          }
        }
        "page.topic" => "{row.page.topic}"
        "page.due_on" => "{words.from_today(row.page.days_left)}"
        "page.interval" => "{words.days(row.page.interval)}"
        "waiting_for" => {
          <Awaited whom={row.waiting_for}/>
          if not row.passed_by.is_empty() {
            <small class="under">"Passed by {row.passed_by.join(", ")}"</small>
          }
        }
        else => <StatusBadge status={row.page.status}/>
      }
    }
  </data_table.Table>
  if @table.page_count > 1 { <data_table.Footer table={@table}/> }
}

view Awaited(whom: WaitingFor) {
  match whom {
    :keepers(names) => "{names.join(", ")}"
    :anyone => "Anyone"
    :nobody_left => <span class="badge danger">"Nobody left to check this"</span>
  }
}

table own_part(bar: Bar) -> Str {
  :own_correction => "Your correction"
  :own_doubt      => "Your doubt"
}

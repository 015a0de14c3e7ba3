// What checkers have to do today.
import icons { Icon }
import extra/data_table
import ../../share/bars { Bar }
import ../../src/queue { Waiting }
import ../../src/summary { Summary }
import ./shell { Shell }
import ./status { StatusBadge }
import ./words

view QueueScreen() at "/due" in Shell {
  live waiting = await Server.queue.due()
  live next = await Server.queue.next_up()

  <title>"Due now"</title>
  <main class="flow">
    <header>
      <hgroup>
        <h1>"Due now"</h1>
        if not @waiting.is_empty() { <p>{tally(@waiting)}</p> }
      </hgroup>
    </header>
    if @next.first is some(page) { <NextCard page={page}/> }
    if @waiting.is_empty() {
      <div class="empty">
        <Icon name={icons.circle_check}/>
        <h2>"Nothing is due"</h2>
        <p>"A page shows up here when its interval runs out, or when a reader doubts it."</p>
      </div>
    } else {
      <QueueTable waiting={@waiting}/>
    }
  </main>
}

fn tally(waiting: [Waiting]) -> Text {
  doubted = waiting.count(it => it.page.status is :doubted)
  total = "{waiting.size.with_noun("page", "pages")} to check"
  if doubted == 0 { total } else { "{total}, {doubted} in doubt" }
}

view NextCard(page: Summary) {
  <div class="card next">
    <div>
      <p class="eyebrow">"Next for you"</p>
      <h2>{page.title}</h2>
      <p class="muted">"{page.topic} · Fell due {words.from_today(page.days_left)}"</p>
    </div>
    <a class="button primary" href="/pages/{page.id}">
      "Check this page"<Icon name={icons.arrow_right}/>
    </a>
  </div>
}

view QueueTable(waiting: List<Waiting>) {
  live columns = [
    data_table.column("page.title", "Page", cell_class: "wrap"),
    data_table.column("page.topic", "Topic"),
    data_table.column("page.due_on", "Fell due"),
    data_table.column("page.interval", "Interval"),
    data_table.column("page.status", "Status", cell_class: "card-top"),
  ]
  live table = data_table.table(waiting, it => it.page.id, @columns)

  <data_table.Table table={@table} label="Pages that are due">
    view cell(row, field) {
      match field {
        "page.title" => {
          <a class="row-link" href="/pages/{row.page.id}">{row.page.title}</a>
          if row.bar is some(bar) {
            <small class="under">"{own_part(bar)}, for a colleague to confirm"</small>
          }
        }
        "page.topic" => "{row.page.topic}"
        "page.due_on" => "{words.from_today(row.page.days_left)}"
        "page.interval" => "{words.days(row.page.interval)}"
        else => <StatusBadge status={row.page.status}/>
      }
    }
  </data_table.Table>
  if @table.page_count > 1 { <data_table.Footer table={@table}/> }
}

table own_part(bar: Bar) -> Str {
  :own_correction => "Your correction"
  :own_doubt      => "Your doubt"
}

// How much checking each of the coming weeks will take.
import locale
import extra/data_table
import ../../src/forecast { Load, Review, Week, Whose }
import ../../src/topics { Checker }
import ./shell { Shell }

view WeeksScreen(edit week: Int? = none, edit keeper: Text = "") at "/weeks" in Shell {
  live load = await Server.forecast.load(whose(@keeper))
  live reviews = await Server.forecast.reviews_in(@week, whose(@keeper))
  live keepers = await Server.topics.all_keepers()
  live first_busy = @load.weeks.find_where(it => it.scheduled + it.repeats > 0) else 0
  live shown = @week else @first_busy

  <title>"Coming weeks"</title>
  <main class="flow">
    <header>
      <hgroup>
        <h1>"Coming weeks"</h1>
        <p>"How many reviews fall due in each week. Choose one to see its pages."</p>
      </hgroup>
      <WhoseField keepers={@keepers} chosen={edit @keeper}/>
    </header>
    <LoadChart load={@load} chosen={@shown} on.choose={@week = value}/>
    if @load.weeks.get(@shown) is some(chosen) {
      <h2>{week_name(@shown, chosen)}</h2>
      <ReviewTable key={(@shown, @keeper)} reviews={@reviews}/>
    }
  </main>
}

// The address has a keeper's id, or one of these two.
fn whose(keeper: Str) -> Whose {
  match keeper {
    "" => :everyone
    "none" => :no_keeper
    else => :keeper(keeper)
  }
}

view WhoseField(keepers: List<Checker>, edit chosen: Text) {
  <label>
    "Whose load"
    <select value={edit @chosen}>
      <option value="">"Everyone"</option>
      for keeper in keepers { <option value={keeper.id}>{keeper.name}</option> }
      if whose(@chosen) is :keeper(id) and not keepers.any(keeper => keeper.id == id) {
        <option value={id}>"Someone who keeps no topic"</option>
      }
      <option value="none">"Topics with no keeper"</option>
    </select>
  </label>
}

fn week_name(number: Int, week: Week) -> Text {
  match number {
    0 => "Rest of this week"
    1 => "Next week"
    else => "Week of {locale.date(week.monday, :month_and_day)}"
  }
}

view LoadChart(load: Load, chosen: Int, on.choose: Int) {
  live busiest = load.weeks.map(week => week.scheduled + week.repeats).max() else 0
  live scale = max(1, max(load.due_now, @busiest))

  <figure class="card">
    <div class="chart">
      <a class="column" href="/due?list=everyones">
        <span class="track">
          <span class="part due" style.flex-basis="{share(load.due_now, @scale)}%"></span>
          <b>"{load.due_now}"</b>
        </span>
        <span class="name">"Due now"</span>
      </a>
      for number, week in load.weeks key number {
        <WeekColumn
          name={week_name(number, week)}
          week={week}
          scale={@scale}
          aria-pressed={number == chosen}
          on.click={on.choose(number)}
        />
      }
    </div>
    <figcaption class="row muted">
      <span><i class="scheduled"></i>"Scheduled"</span>
      <span><i class="repeat"></i>"Expected again, if each check confirms the page on time"</span>
    </figcaption>
  </figure>
}

// The longest bar leaves room at its end for its number.
fn share(count: Int, scale: Int) -> F64 { 80.0 * F64(count) / F64(scale) }

view WeekColumn(name: Str, week: Week, scale: Int, ...button) {
  <button
    class="plain column"
    aria-label="{name}: {week.scheduled} scheduled, {week.repeats} expected again"
    ...
  >
    <span class="track">
      <span class="part scheduled" style.flex-basis="{share(week.scheduled, scale)}%"></span>
      <span class="part repeat" style.flex-basis="{share(week.repeats, scale)}%"></span>
      <b>"{week.scheduled + week.repeats}"</b>
    </span>
    <span class="name">{name}</span>
  </button>
}

view ReviewTable(reviews: List<Review>) {
  live columns = [
    data_table.column("title", "Page", cell_class: "wrap"),
    data_table.column("topic", "Topic"),
    data_table.column("day", "Falls due"),
    data_table.column("is_repeat", "Review"),
  ]
  live table = data_table.table(reviews, review => "{review.id} {review.day}", @columns)

  <data_table.Table table={@table} label="That week's reviews" empty="No page falls due then.">
    view cell(review, field) {
      match field {
        "title" => <a class="row-link" href="/pages/{review.id}">{review.title}</a>
        "topic" => "{review.topic}"
        "day" => "{locale.weekday_name(review.day.weekday(), short: true)}, {locale.date(review.day, :month_and_day)}"
        else => if review.is_repeat {
          <span class="badge">"Expected again"</span>
        } else {
          <span class="badge primary">"Scheduled"</span>
        }
      }
    }
  </data_table.Table>
  if @table.page_count > 1 { <data_table.Footer table={@table}/> }
}

// One page, with how far it can be trusted.
import locale
import ../../src/account
import ../../src/history
import ../../src/pages { OpenPage }
import ./check_panel { CheckPanel }
import ./doubt_views { FlagButton, WaitingDoubts }
import ./page_menu { PageMenu, RestorePanel }
import ./prose { Prose }
import ./shell { Shell }
import ./status { StatusBadge }
import ./timeline { IntervalChart, Timeline }
import ./words

view PageScreen(id: Text) at "/pages/{id}" in Shell {
  live me = await Server.account.me()
  live page = await Server.pages.open(id)
  live events = await Server.history.of_page(id)

  <title>{@page.summary.title}</title>
  <main class="flow">
    <div class="with-aside">
      <div class="stack">
        <WaitingDoubts page={@page}/>
        <Article page={@page}/>
      </div>
      <aside class="stack">
        if @page.choices is some(choices) { <CheckPanel page={@page} choices={choices}/> }
        if @page.summary.status is :archived {
          <RestorePanel page={@page}/>
        } else {
          <Facts page={@page}/>
        }
        <IntervalChart events={@events}/>
        <Timeline id={id} events={@events} may_compare={@me.may_check}/>
      </aside>
    </div>
  </main>
}

view Article(page: OpenPage) {
  <article class="card">
    <header>
      <div class="row top">
        <a class="eyebrow" href="/?topic={page.summary.topic}">{page.summary.topic}</a>
        if page.choices is not none { <PageMenu page={page}/> }
      </div>
      <h1>{page.summary.title}</h1>
      <p class="row muted">
        <StatusBadge status={page.summary.status}/>
        <span>{last_checked(page)}</span>
      </p>
    </header>
    <Prose body={page.wording.body}/>
    if page.summary.status != :archived {
      <footer class="row">
        <span class="muted">"Does something look out of date?"</span>
        <FlagButton id={page.version.id}/>
      </footer>
    }
  </article>
}

fn last_checked(page: OpenPage) -> Text {
  check = page.last_check else return "Not checked yet"
  when = "{words.relative(check.day, page.today)}, on {locale.date(check.day)}"
  "Last checked {when}. {words.verdict(check.verdict)} by {check.name}."
}

view Facts(page: OpenPage) {
  live summary = page.summary

  <dl class="facts">
    <div>
      <dt>
        if @summary.days_left <= 0 { "Fell due" } else { "Next review" }
      </dt>
      <dd>{locale.date(@summary.due_on)}</dd>
      <dd class="muted">{words.from_today(@summary.days_left)}</dd>
    </div>
    <div>
      <dt>"Checked every"</dt>
      <dd>{words.days(@summary.interval)}</dd>
    </div>
  </dl>
}

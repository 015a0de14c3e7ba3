// One page, with how far it can be trusted.
import locale
import ../../src/pages { OpenPage }
import ./prose { Prose }
import ./shell { Shell }
import ./status { StatusBadge }
import ./words

view PageScreen(id: Text) at "/pages/{id}" in Shell {
  live page = await Server.pages.open(id)

  <title>{@page.summary.title}</title>
  <main class="flow">
    <div class="with-aside">
      <div class="stack">
        <Article page={@page}/>
      </div>
      <aside class="stack">
        <Facts page={@page}/>
      </aside>
    </div>
  </main>
}

view Article(page: OpenPage) {
  <article class="card">
    <header>
      <p class="eyebrow">{page.summary.topic}</p>
      <h1>{page.summary.title}</h1>
      <p class="row muted">
        <StatusBadge status={page.summary.status}/>
      </p>
    </header>
    <Prose body={page.wording.body}/>
  </article>
}

view Facts(page: OpenPage) {
  live summary = page.summary

  <dl class="facts">
    <div>
      <dt>"Next review"</dt>
      <dd>{locale.date(@summary.due_on)}</dd>
      <dd class="muted">{words.from_today(@summary.days_left)}</dd>
    </div>
    <div>
      <dt>"Checked every"</dt>
      <dd>{words.days(@summary.interval)}</dd>
    </div>
  </dl>
}

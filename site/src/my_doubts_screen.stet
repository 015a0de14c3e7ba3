// What came of the doubts that someone has flagged.
import locale
import ../../src/doubts { OwnDoubt }
import ./remark_text { RemarkText }
import ./shell { Shell }
import ./words

view MyDoubtsScreen() at "/doubts" in Shell {
  live flagged = await Server.doubts.mine()

  <title>"Your doubts"</title>
  <main class="flow narrow">
    <header>
      <hgroup>
        <h1>"Your doubts"</h1>
        <p>"What you've flagged lately, and what the checkers made of it."</p>
      </hgroup>
    </header>
    if @flagged.is_empty() {
      <p class="empty">
        "If a page looks out of date, press “Flag a doubt” at its foot. The answer will be here."
      </p>
    }
    for i, doubt in @flagged key i { <DoubtCard doubt={doubt}/> }
  </main>
}

view DoubtCard(doubt: OwnDoubt) {
  <article class="card">
    <div class="row">
      <h2><a href="/pages/{doubt.page_id}">{doubt.title}</a></h2>
      <small class="muted end">{locale.date(doubt.day)}</small>
    </div>
    <div><RemarkText remark={doubt.reason} is_quoted={true}/></div>
    <div class="row answer">
      if doubt.answer is some(answer) {
        <span class="badge success">"{words.verdict(answer.verdict)} by {answer.name}"</span>
        <RemarkText remark={answer.note}/>
      } else {
        <span class="badge warning">"Waiting for a checker"</span>
      }
    </div>
  </article>
}

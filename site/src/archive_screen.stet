// The pages that have been put away.
import ../../src/archive
import ./shell { Shell }

view ArchiveScreen() at "/archive" in Shell {
  live pages = await Server.archive.list()

  <title>"Archived pages"</title>
  <main class="flow narrow">
    <header>
      <hgroup>
        <h1>"Archived pages"</h1>
        <p>"Readers don't see these. Open one to restore it."</p>
      </hgroup>
    </header>
    if @pages.is_empty() { <p class="empty">"Nothing has been archived."</p> }
    <ul class="list">
      for page in @pages.sorted_by(it => it.title[..]) {
        <li><div><a href="/pages/{page.id}">{page.title}</a><small>{page.topic}</small></div></li>
      }
    </ul>
  </main>
}

// The first screen, which lists the pages.
import ../../src/library
import ./layout { Layout }

view LibraryScreen() at "/" in Layout {
  live pages = await Server.library.list()

  <header>
    <h1>"Pages"</h1>
    <button on.click={Server.sign_out("/")}>"Sign out"</button>
  </header>
  if @pages.is_empty() { <p class="empty">"There are no pages yet."</p> }
  <ul class="list">
    for page in @pages { <li>{page.title}</li> }
  </ul>
}

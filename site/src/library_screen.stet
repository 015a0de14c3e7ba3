// The first screen, which lists the pages.
import ../../src/library
import ./shell { Shell }

view LibraryScreen() at "/" in Shell {
  live pages = await Server.library.list()

  <main class="flow">
    <header>
      <h1>"Pages"</h1>
    </header>
    if @pages.is_empty() { <p class="empty">"There are no pages yet."</p> }
    <ul class="list">
      for page in @pages { <li>{page.title}</li> }
    </ul>
  </main>
}

// The first screen, which lists the pages.
import icons { Icon }
import ../../src/account
import ../../src/library
import ./shell { Shell }

view LibraryScreen() at "/" in Shell {
  live me = await Server.account.me()
  live pages = await Server.library.list()

  <main class="flow">
    <header>
      <h1>"Pages"</h1>
      if @me.may_check {
        <a class="button primary" href="/new"><Icon name={icons.plus}/>"New page"</a>
      }
    </header>
    if @pages.is_empty() { <p class="empty">"There are no pages yet."</p> }
    <ul class="list">
      for page in @pages { <li><a href="/pages/{page.id}">{page.title}</a></li> }
    </ul>
  </main>
}

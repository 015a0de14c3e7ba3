// The frame around the screens that need an account.
import avatar { Avatar }
import drafts
import icons { Icon }
import router
import widgets/dialog
import widgets/menus
import widgets/toasts
import widgets/tooltips
import ../../src/account { Me }
import ../../src/queue
import ./layout { Layout }

pub view Shell(children: view()) in Layout {
  live me = await Server.account.me()

  task live { await Server.follow_changes() }

  <div class="shell">
    <header>
      <a class="brand" href="/" aria-label="Pages Due for Checking">
        <Icon name={icons.book_open_check}/><span class="brand-name">"Pages Due for Checking"</span>
      </a>
      <nav>
        <NavLink href="/" is_current={section() is "" | "pages"}>
          <Icon name={icons.library}/>"Pages"
        </NavLink>
        if @me.may_check { <CheckerLinks/> }
        <NavLink href="/doubts" is_current={section() == "doubts"}>
          <Icon name={icons.flag}/>"Your doubts"
        </NavLink>
      </nav>
      <div class="row"><AccountMenu me={@me}/></div>
    </header>
    children()
  </div>
  <drafts.UnsavedDrafts/>
  <toasts.ToastList/>
  <tooltips.Tooltips/>
  <dialog.ConfirmDialog/>
}

fn section() -> Text { router.segments().first() else "" }

view CheckerLinks() {
  live next = Server.queue.next_up()
  live own_count = @next?.own_count else 0

  <NavLink href="/due" is_current={section() == "due"}>
    <Icon name={icons.clipboard_check}/>
    "Due now"
    if @own_count > 0 { <span class="badge">"{@own_count}"</span> }
  </NavLink>
  <NavLink href="/weeks" is_current={section() == "weeks"}>
    <Icon name={icons.calendar_range}/>"Coming weeks"
  </NavLink>
  <NavLink href="/topics" is_current={section() == "topics"}>
    <Icon name={icons.tags}/>"Topics"
  </NavLink>
}

view NavLink(is_current: Bool, children: view(), ...a) {
  <a aria-current={if is_current { "page" }} ...>
    children()
  </a>
}

view AccountMenu(me: Me) {
  <menus.Menu class="ghost" aria-label="Account and settings">
    view label() {
      <Avatar name={me.name}/>
      <span class="own-name">{me.name}</span>
      <Icon name={icons.chevron_down}/>
    }
    if me.is_admin {
      <menus.MenuLink href="/settings">
        <Icon name={icons.sliders_horizontal}/>"Review settings"
      </menus.MenuLink>
      <menus.MenuLink href="/people"><Icon name={icons.users}/>"People"</menus.MenuLink>
    }
    <menus.MenuLink href="/account"><Icon name={icons.key_round}/>"Your password"</menus.MenuLink>
    <menus.MenuItem on.click={Server.sign_out("/")}>
      <Icon name={icons.log_out}/>"Sign out"
    </menus.MenuItem>
  </menus.Menu>
}

// The frame around the screens that need an account.
import avatar { Avatar }
import icons { Icon }
import router
import widgets/dialog
import widgets/menus
import widgets/toasts
import ../../src/account
import ../../src/mailbox
import ./layout { Layout }
import ./pumpkin_views { PumpkinArt }

pub view Shell(children: view()) in Layout {
  live name = await Server.account.my_name()
  live is_staff = await Server.account.is_staff()
  live to_do = await Server.mailbox.to_do_count()

  // Keeps each screen up to date with what other growers do.
  task live { await Server.follow_changes() }

  <div class="shell">
    <header>
      <a class="brand" href="/"><PumpkinArt color={:orange}/>"Seed Exchange"</a>
      <nav>
        <NavLink to="/" icon={icons.bean}>"Seeds"</NavLink>
        <NavLink to="/cross" icon={icons.git_merge}>"Find a cross"</NavLink>
        <NavLink to="/pumpkins" icon={icons.book_open}>"Pumpkins"</NavLink>
        <NavLink to="/patch" icon={icons.sprout}>"My patch"</NavLink>
        <NavLink to="/requests" icon={icons.mail}>
          "Requests"
          if @to_do > 0 {
            <span class="badge primary" title="To answer or to mail">{@to_do}</span>
          }
        </NavLink>
      </nav>
      <div class="row"><AccountMenu name={@name} is_staff={@is_staff}/></div>
    </header>
    <main class="flow">children()</main>
  </div>
  <dialog.ConfirmDialog/>
  <toasts.ToastList/>
}

view NavLink(to: Href, icon: icons.Drawing, children: view()) {
  live is_current = "/{router.segments().first() else ""}" == "{to}"

  <a href={to} aria-current={if @is_current { "page" }}>
    <Icon name={icon}/>children()
  </a>
}

view AccountMenu(name: Str, is_staff: Bool) {
  <menus.Menu class="ghost" aria-label="Account menu">
    view label() {
      <Avatar name={name}/><span class="wide-only account-name">{name}</span>
    }
    <menus.MenuLink href="/account">"Your account"</menus.MenuLink>
    if is_staff { <menus.MenuLink href="/people">"People"</menus.MenuLink> }
    <menus.MenuItem on.click={Server.sign_out("/")}>"Sign out"</menus.MenuItem>
  </menus.Menu>
}

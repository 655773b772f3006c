// The frame around every screen that needs an account.
import avatar { Avatar }
import icons { Icon }
import router
import widgets/dialog
import widgets/toasts
import ../../src/account
import ../../src/status
import ./layout { Layout }
import ./verdict { VerdictIcon }

pub view Shell(children: view()) in Layout {
  live me = await Server.account.me()
  live latest = await Server.status.current()
  live judged = verdict.judge(@latest)

  task live { await Server.follow_changes() }

  <div class="shell">
    <header>
      <a class="brand" href="/" aria-label="Nothing Left">
        <Icon name={icons.fan}/><span class="name">"Nothing Left"</span>
      </a>
      <nav>
        <NavLink to="/"><Icon name={icons.wind}/>"Tunnel"</NavLink>
        <NavLink to="/model"><Icon name={icons.plane}/>"Model"</NavLink>
        <NavLink to="/searches"><Icon name={icons.search}/>"Searches"</NavLink>
        <NavLink to="/sheet"><Icon name={icons.clipboard_list}/>"Sheet"</NavLink>
        <NavLink to="/clearances"><Icon name={icons.signature}/>"Clearances"</NavLink>
        <NavLink to="/log"><Icon name={icons.scroll_text}/>"Log"</NavLink>
        if @me.may_manage_people {
          <NavLink to="/people"><Icon name={icons.users}/>"People"</NavLink>
        }
      </nav>
      <div class="row">
        <a
          class="lamp signal"
          data-verdict={@judged.verdict.name}
          href="/door"
          title="Open the door sign"
        >
          <VerdictIcon verdict={@judged.verdict}/>
          {@judged.verdict.headline}
        </a>
        <a class="button ghost" href="/account" aria-label="Your account">
          <Avatar name={@me.name}/>
          <span class="name">{@me.name}</span>
        </a>
        <button
          class="ghost icon"
          aria-label="Sign out"
          title="Sign out"
          on.click={Server.sign_out("/")}
        >
          <Icon name={icons.log_out}/>
        </button>
      </div>
    </header>
    <main class="flow">children()</main>
  </div>
  <dialog.ConfirmDialog/>
  <toasts.ToastList/>
}

view NavLink(to: Href, children: view()) {
  live section = router.segments().first() else ""
  live is_current = "/{@section}" == "{to}"

  <a href={to} aria-current={if @is_current { "page" }}>
    children()
  </a>
}

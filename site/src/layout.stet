// The frames that go around the screens.
import avatar { Avatar }
import icons { Icon }
import router
import widgets/dialog
import widgets/toasts
import widgets/tooltips
import ../../src/account
import ./sign_in { SignInAgain }

// Goes around every screen.
pub view Layout(children: view()) {
  <title>"Hours We Were Cut Off"</title>
  if Server.session_ended { <SignInAgain/> }

  // An invisible screen keeps its typing and its scroll position.
  <div class.signed-out={Server.session_ended}>children()</div>
  <dialog.ConfirmDialog/>
  <toasts.ToastList/>
  <tooltips.Tooltips/>

  // The last title wins, and the screen's may be private.
  if Server.session_ended { <title>"Sign in again"</title> }
}

// Goes around the screens that need no account.
pub view Lobby(children: view()) in Layout { <PlainFrame is_narrow={true}>children()</PlainFrame> }

pub view PlainFrame(is_narrow: Bool = false, children: view()) {
  <div class="shell">
    <header><Brand/><div class="row"><a href="/check">"Check a statement"</a></div></header>
    <main class="flow" class.narrow={is_narrow}>children()</main>
  </div>
}

// Goes around the screens that need an account.
pub view Shell(children: view()) in Layout {
  live name = await Server.account.my_name()
  live is_officer = await Server.account.is_officer()

  // An officer's decision shows on a client's screen as soon as it's made, and the other way round.
  task live { await Server.follow_changes() }

  <div class="shell">
    <header>
      <Brand/>
      <nav>
        if @is_officer {
          <NavLink section="" icon={icons.inbox}>"Desk"</NavLink>
          <NavLink section="sites" icon={icons.map_pin}>"Sites"</NavLink>
        } else {
          <NavLink section="" icon={icons.map_pin}>"My sites"</NavLink>
        }
        <NavLink section="statements" icon={icons.file_text}>"Statements"</NavLink>
        <NavLink section="closures" icon={icons.construction}>"Closures"</NavLink>
        <NavLink section="crossings" icon={icons.waves}>"Crossings"</NavLink>
        if @is_officer {
          <NavLink section="people" icon={icons.users}>"People"</NavLink>
        }
      </nav>
      <div class="row">
        <a class="account-link" href="/account" aria-label="Your account">
          <Avatar name={@name}/>
          <bdi class="account-name">{@name}</bdi>
        </a>
        <button
          class="ghost icon"
          aria-label="Sign out"
          data-tip="Sign out"
          on.click={Server.sign_out("/")}
        >
          <Icon name={icons.log_out}/>
        </button>
      </div>
    </header>
    <main class="flow">children()</main>
  </div>
}

view Brand() {
  <a class="brand" href="/" aria-label="Hours We Were Cut Off">
    <Icon name={icons.waves}/><span>"Hours We Were Cut Off"</span>
  </a>
}

view NavLink(section: Literal, icon: icons.Drawing, children: view()) {
  live is_current = (router.segments().first() else "") == section

  // An address can't be filled in with an empty part.
  live address: Href = if section == "" { "/" } else { "/{section}" }

  <a href={@address} aria-current={if @is_current { "page" }}>
    <Icon name={icon}/>children()
  </a>
}

// The frame that goes round the screens.
import avatar { Avatar }
import icons { Icon }
import router
import widgets/dialog
import widgets/toasts
import ../../src/account
import ../../src/desk
import ./sign_in { SignInAgain }

// Goes around every screen.
pub view Layout(children: view()) {
  <title>"A Yoke That Fits"</title>
  if Server.session_ended { <SignInAgain/> }

  // An invisible screen keeps its typing and its scroll position.
  <div class.signed-out={Server.session_ended}>children()</div>
  <dialog.ConfirmDialog/>
  <toasts.ToastList/>

  // The last title wins, and the screen's may be private.
  if Server.session_ended { <title>"Sign in again"</title> }
}

// Goes around the screens that need an account.
pub view Shell(children: view()) in Layout {
  live name = await Server.account.my_name()
  live is_staff = await Server.account.is_staff()

  // Shows what other people have done meanwhile.
  task live { await Server.follow_changes() }

  <div class="shell">
    <header>
      <a class="brand" href="/"><Icon name={icons.volleyball}/>"A Yoke That Fits"</a>
      <nav>
        <a href="/" aria-current={current_if("")}><Icon name={icons.shirt}/>"Sweaters"</a>
        <a href="/patterns" aria-current={current_if("patterns")}>
          <Icon name={icons.book_open}/>"Patterns"
        </a>
        if @is_staff {
          <a href="/desk" aria-current={current_if("desk")}>
            <Icon name={icons.clipboard_list}/>"Desk"
            <WaitingCount/>
          </a>
          <a href="/people" aria-current={current_if("people")}>
            <Icon name={icons.users}/>"People"
          </a>
        }
      </nav>
      <div class="row">
        <a class="account-link" href="/account" aria-label="Your account">
          <Avatar name={@name}/>
          <span class="wide-only">{@name}</span>
        </a>
        // This waits for unfinished saves itself, and holds even if the tab is closed meanwhile.
        <button class="ghost small" on.click={Server.sign_out("/")}>"Sign out"</button>
      </div>
    </header>
    children()
  </div>
}

// How many commissions need a knitter.
view WaitingCount() {
  live waiting = Server.desk.count_waiting()

  if @waiting is some(count) and count > 0 { <span class="badge primary waiting">"{count}"</span> }
}

fn current_if(section: Str) -> Literal? {
  if (router.segments().first() else "") == section { "page" } else { none }
}

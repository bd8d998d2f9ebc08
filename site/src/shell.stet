// The frame around the screens of someone who has signed in.
import avatar { Avatar }
import icons { Icon }
import router
import widgets/dialog
import widgets/toasts
import widgets/tooltips
import ../../src/account
import ./layout { Layout }

pub view Shell(children: view()) in Layout {
  live me = await Server.account.me()
  live section = router.segments().first() else ""

  task live { await Server.follow_changes() }

  // Days go by with nothing being saved, and a board may be left open on a wall.
  task keep_days_current {
    loop {
      await sleep(5m)
      Server.refresh()
    }
  }

  <div class="shell side">
    <header>
      <a class="brand" href="/"><Icon name={icons.toggle_left}/>"Still Switched Off"</a>
      <nav>
        if @me.role is not :support {
          <a href="/board" aria-current={if @section == "board" { "page" }}>
            <Icon name={icons.hourglass}/>"Board"
          </a>
          <a href="/measures" aria-current={if @section == "measures" { "page" }}>
            <Icon name={icons.toggle_left}/>"Measures"
          </a>
          <a href="/problems" aria-current={if @section == "problems" { "page" }}>
            <Icon name={icons.siren}/>"Problems"
          </a>
        }
        <a href="/shoppers" aria-current={if @section == "shoppers" { "page" }}>
          <Icon name={icons.headset}/>"Shoppers"
        </a>
        if @me.role is :lead {
          <a href="/people" aria-current={if @section == "people" { "page" }}>
            <Icon name={icons.users}/>"People"
          </a>
        }
      </nav>
      <div class="row signed-in">
        <a href="/account" aria-label="Your account">
          <Avatar name={@me.name}/>
          <span class="wide-only">{@me.name}<small>{@me.role.name}</small></span>
        </a>
        <button
          class="ghost icon"
          aria-label="Sign out"
          data-tip="Sign out"
          on.click={Server.sign_out("/")}
        >
          <Icon name={icons.log_out}/>
        </button>
      </div>
    </header>
    <main class="flow">children()</main>
  </div>
  <dialog.ConfirmDialog/>
  <toasts.ToastList/>
  <tooltips.Tooltips/>
}

// Sends each person to the screen that they use most.
view Start() at "/" in Shell {
  live me = await Server.account.me()

  task go_on {
    router.replace(if @me.role is :support { "/shoppers" } else { "/board" })
  }
}

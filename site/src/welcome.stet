// What a visitor sees in place of any screen that needs an account.
import icons { Icon }
import ../../share/verdicts { Status }
import ../../src/status
import ./sign_in { SignInForm }
import ./tunnel_drawing { TunnelDrawing }
import ./verdict { Statement }

pub view Welcome() {
  live latest = Server.status.current()

  task live { await Server.follow_changes() }

  <main class="welcome">
    <header>
      <Icon name={icons.fan}/>
      <div>
        <b>"Nothing Left in the Tunnel"</b>
        <p class="muted">"Every tool and screw is counted in and out before the fan turns."</p>
      </div>
    </header>
    if @latest is some(known) { <Sign latest={known}/> }
    <div class="entry"><SignInForm/></div>
  </main>
}

view Sign(latest: Status) {
  live judged = verdict.judge(latest)

  <div class="sign signal" data-verdict={@judged.verdict.name}>
    <Statement verdict={@judged.verdict} latest={latest}/>
    <TunnelDrawing shown={@judged.verdict} latest={latest}/>
    <a href="/door">"Open the door sign"</a>
  </div>
}

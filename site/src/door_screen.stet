// A sign for a display at the tunnel's door or in the control room. It needs no account.
import locale
import ../../src/status
import ./tunnel_drawing { TunnelDrawing }
import ./verdict { Statement }

view DoorScreen() at "/door" {
  live latest = await Server.status.current()
  live judged = verdict.judge(@latest)

  task live { await Server.follow_changes() }

  <title>"{@judged.verdict.headline} · Door sign"</title>
  <main class="door signal" data-verdict={@judged.verdict.name}>
    <Statement verdict={@judged.verdict} latest={@latest}/>
    <div class="drawing"><TunnelDrawing shown={@judged.verdict} latest={@latest}/></div>
    <footer>
      <span>"Last checked {locale.date_time(@latest.as_of, time_style: :medium)}"</span>
      <a href="/">"Open the count"</a>
    </footer>
  </main>
}

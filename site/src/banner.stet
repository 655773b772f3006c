// The top of the first screen: the verdict, the tunnel, and the sum that has to balance.
import icons { Icon }
import ../../share/verdicts { Status }
import ../../src/account { Me }
import ../../src/clearances { Sheet }
import ./item_parts { EntryDialog }
import ./layout { Field }
import ./open_searches { OpenSearchButton }
import ./sheet_parts { Balance, Ending }
import ./tunnel_drawing { TunnelDrawing }
import ./verdict { Statement }

pub view Banner(latest: Status, sheet: Sheet, me: Me) {
  live judged = verdict.judge(latest)

  <title>"{@judged.verdict.headline} · Nothing Left in the Tunnel"</title>
  <div class="banner signal" data-verdict={@judged.verdict.name}>
    <div class="stack words">
      <Statement verdict={@judged.verdict} latest={latest}/>
      if sheet.ending is some(entry) { <div class="aside"><Ending entry={entry}/></div> }
      <div class="row">
        if @judged.verdict is :unsigned and me.may_lead {
          <a class="button sign" href="/sheet"><Icon name={icons.signature}/>"Review and sign"</a>
        }
        if latest.clearance is some(standing) {
          <a class="button on-panel" href="/clearances/{standing.number}">"See the clearance"</a>
          if me.may_record { <WithdrawButton/> }
        }
        if me.may_record { <OpenSearchButton class="on-panel"/> }
      </div>
    </div>
    <div class="drawing"><TunnelDrawing shown={@judged.verdict} latest={latest}/></div>
    if @judged.verdict is not :unknown {
      <div class="sum"><Balance rows={sheet.signed_rows else sheet.rows}/></div>
    }
  </div>
}

view WithdrawButton() {
  var is_asking = false

  <button class="on-panel" on.click={@is_asking = true}>
    <Icon name={icons.hand}/>"Withdraw clearance"
  </button>
  if @is_asking {
    <EntryDialog
      heading="Withdraw the clearance"
      detail="If you have any doubt, withdraw it. This doesn't stop the fan, so tell the operator too."
      accept="Withdraw it"
      on.close={@is_asking = false}
      on.submit={await Server.clearances.withdraw(form)}
    >
      <Field label="Why?" name="reason" placeholder="I can't find my pen" required autofocus/>
    </EntryDialog>
  }
}

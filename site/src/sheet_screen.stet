// The count, item by item. This is where a lead signs.
import icons { Icon }
import router
import ../../share/inputs { Purpose }
import ../../src/account
import ../../src/clearances { Sheet }
import ../../src/versions { SheetVersion }
import ./decisions
import ./layout { Field }
import ./search_parts { ClosedSearches }
import ./sheet_parts { Balance, Ending, SheetTable, admission }
import ./shell { Shell }

view SheetScreen() at "/sheet" in Shell {
  live me = await Server.account.me()
  live sheet = await Server.clearances.sheet()
  live unbalanced = @sheet.rows.count(row => row.unaccounted > 0)
  live may_sign = @unbalanced == 0 and @sheet.open_searches == 0 and @me.may_lead

  // The form comes and goes with the balance, and would forget what the lead had seen.
  live decision = decisions.deciding_on(@sheet.version, @sheet.news, is_offered: @may_sign)

  <title>"Count sheet"</title>
  <hgroup>
    <h1>"Count sheet"</h1>
    <p>"Everything that's inside, and everything that has moved since the last signing."</p>
  </hgroup>
  <div class="card"><Balance rows={@sheet.rows}/></div>
  if @unbalanced > 0 {
    <p class="alert danger">
      "{@unbalanced.with_noun("item doesn't", "items don't")} balance, so the tunnel can't be cleared yet."
    </p>
  }
  if @sheet.open_searches > 0 {
    <p class="alert danger">
      "{@sheet.open_searches.with_noun("search is", "searches are")} open, so nobody can sign yet."
    </p>
  }
  <SheetTable rows={@sheet.rows} is_signed={false}/>
  if @may_sign {
    <SignForm sheet={@sheet} name={@me.name} decision={@decision}/>
  }
}

// allow(unchecked-edit): Each save has a `Seen`, which it gets from its decision's `send`.
view SignForm(sheet: Sheet, name: Str, decision: decisions.deciding_on<SheetVersion>) {
  fn sign(purpose: Purpose) {
    await decision.send(seen => _ = await Server.clearances.sign(seen, purpose))
  }

  <form
    class="card"
    on.submit={
      await sign(form)
      router.push("/")
    }
  >
    <h2>"Declare the tunnel clear"</h2>
    if sheet.standing_clearance is some(number) {
      <p class="alert">"Signing again replaces clearance {number}."</p>
    }
    if sheet.ending is some(entry)
        and (entry.action is :withdrew or entry.action.is_server_ending()) {
      <div class="alert warning"><Ending entry={entry}/></div>
    }
    <ClosedSearches closed={sheet.closed_searches} rows={sheet.rows}/>
    <p>
      "I, {name}, declare that "
      if admission(sheet.rows) is some(words) {
        "{words}, and that every other"
      } else {
        "every item above"
      }
      " has been carried out, or confirmed as fixed to the model."
    </p>
    <div class="short-form">
      <Field
        label="Which run is it for?"
        name="purpose"
        placeholder="Run 42, flaps 20°"
        required
        autocomplete="off"
      />
    </div>
    <div><button class="primary"><Icon name={icons.signature}/>"Sign the clearance"</button></div>
  </form>
}

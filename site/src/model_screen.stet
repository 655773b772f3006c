// What's been confirmed as fixed to the model, and the two ways that it can come off.
import icons { Icon }
import locale
import extra/data_table
import widgets/dialog
import ../../share/inputs { Quantity }
import ../../src/account { Signature }
import ../../src/fixings
import ../../src/news { News }
import ../../src/shown_fixings { ShownFixing }
import ../../src/versions { FixingVersion }
import ./decisions
import ./item_parts { CountField, EntryDialog }
import ./shell { Shell }

view ModelScreen() at "/model" in Shell {
  live me = await Server.account.me()
  live model = await Server.fixings.model()
  live everything = @model.listed.map(it => copy it.fixing)
  live confirmed = @model.listed.filter(it => it.fixing.confirmed is not none)
  live waiting = @everything.size - @confirmed.size
  live may_remove = @me.may_lead and not @confirmed.is_empty()

  // This has to outlast the button that uses it.
  live decision = decisions.deciding_on(@everything, @model.news, is_offered: @may_remove)
  live columns = [
    data_table.column("fixing.name", "Item", cell_class: "wrap"),
    data_table.column("fixing.quantity", "Pieces"),
    data_table.column("fixing.location", "Where", cell_class: "wrap"),
    data_table.column("fixing.fixed.name", "Fixed by"),
    data_table.column("confirmer", "Confirmed by", has_data: false),
    data_table.actions_column("Take off", width: 110),
  ]
  live table =
    data_table.table(@confirmed, it => "{it.fixing.id}", @columns, default_sort: "fixing.location")

  <title>"On the model"</title>
  <header>
    <hgroup>
      <h1>"On the model"</h1>
      <p>"{pieces_in(@confirmed.map(it => copy it.fixing))} confirmed as fixed"</p>
    </hgroup>
    if @may_remove {
      <RemoveModelButton on_model={@everything} decision={@decision}/>
    }
  </header>
  if @waiting > 0 {
    <p class="alert warning">
      <a href="/">
        "{@waiting.with_noun("more fixing is", "more fixings are")} waiting to be confirmed."
      </a>
    </p>
  }
  <data_table.Search table={@table}/>
  <data_table.Table
    table={@table}
    label="On the model"
    empty="Nothing has been confirmed as fixed."
  >
    view cell(row, field) {
      fixing = row.fixing
      match field {
        "fixing.name" => <a class="item-name" href="/items/{fixing.item_id}">{fixing.name}</a>
        "fixing.fixed.name" => <Signed by={fixing.fixed}/>
        "confirmer" => if fixing.confirmed is some(signature) { <Signed by={signature}/> }
        "actions" => if @me.may_record {
          <TakeOffButton fixing={fixing} version={row.version} news={@model.news}/>
        }
        else => "{@table.cell_text(row, field)}"
      }
    }
  </data_table.Table>
  if @table.page_count > 1 { <data_table.Footer table={@table}/> }
}

fn pieces_in(list: [ShownFixing]) -> Text {
  list.sum(fixing => fixing.quantity).with_noun("piece", "pieces")
}

view Signed(by: Signature) {
  <div>{by.name}<br/><small class="muted">{locale.date_time(by.at)}</small></div>
}

// allow(unchecked-edit): Each save has a `Seen`, which it gets from its decision's `send`.
view TakeOffButton(fixing: ShownFixing, version: FixingVersion, news: News) {
  live decision = decisions.deciding_on(version, news)
  var is_asking = false

  fn take_off(quantity: Quantity) {
    await @decision.send(seen => await Server.fixings.take_off(seen, quantity))
  }

  <button
    class="small"
    aria-label="Take off {fixing.name}, {fixing.location}"
    on.click={@is_asking = true}
  >
    "Take off"
  </button>
  if @is_asking {
    <EntryDialog
      heading="Take off the model"
      detail="{fixing.name}: {fixing.quantity} at “{fixing.location}”"
      accept="Record as loose"
      on.close={@is_asking = false}
      on.submit={
        await take_off(form)
        @is_asking = false
      }
    >
      <CountField label="How many did you take off?" most={fixing.quantity}/>
      <p class="muted">
        "They count as loose until they're carried out, or fixed and confirmed again."
      </p>
    </EntryDialog>
  }
}

view RemoveModelButton(
  on_model: List<ShownFixing>,
  decision: decisions.deciding_on<List<ShownFixing>>,
) {
  fn ask() {
    if await dialog.confirm(
      "Has the model left the tunnel?",
      detail: "{pieces_in(on_model)} on it will count as carried out. Check that none has come off.",
      accept: "Yes, with everything on it",
      is_destructive: true,
    ) {
      await decision.send(seen => await Server.fixings.remove_model(seen))
    }
  }

  <button on.click={await ask()}><Icon name={icons.plane_takeoff}/>"Take the model out"</button>
}

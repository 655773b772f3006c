// One item: where each of its pieces is, and how it got there.
import icons { Icon }
import ../../share/count { Count, Place }
import ../../share/inputs { ItemName, Location, Note, Quantity }
import ../../src/account
import ../../src/history
import ../../src/items { ShownItem }
import ./decisions
import ./entry_parts { EntryList }
import ./item_parts { CountField, EntryDialog, out_label, tally }
import ./layout { Field }
import ./shell { Shell }

view ItemScreen(id: Int) at "/items/{id}" in Shell {
  live me = await Server.account.me()
  live item = await Server.items.one(id)
  live entries = await Server.history.of_item(id)

  <title>{@item.name}</title>
  <header>
    <hgroup>
      <h1>{@item.name}</h1>
      <p>
        "Item {id} · {@item.kind.label} · {@item.count.carried_in} carried in by {@item.brought.name}"
        if @item.carried_in_as != @item.name { " as “{@item.carried_in_as}”" }
      </p>
    </hgroup>
    if @me.may_record { <CorrectNameButton item={@item}/> }
    if @me.may_record and @item.count.carried_out > 0 { <StillInsideButton item={@item}/> }
    if @me.may_record and @item.count.not_found > 0 { <TurnedUpButton item={@item}/> }
  </header>
  <Whereabouts pieces={@item.count}/>
  <section class="card">
    <h2>"History"</h2>
    <EntryList entries={@entries}/>
  </section>
}

view Whereabouts(pieces: Count) {
  <div class="card stack">
    <div class="bar" aria-hidden="true">
      for place in Place.all if pieces.at(place) > 0 {
        <span class={place.name} style.flex-grow="{pieces.at(place)}"></span>
      }
    </div>
    <dl class="places">
      <Figure place={:loose} label="Loose inside" pieces={pieces.at(:loose)}/>
      if pieces.missing > 0 {
        <Figure place={:missing} label="Missing" pieces={pieces.missing}/>
      }
      <Figure place={:awaiting} label="To confirm" pieces={pieces.awaiting}/>
      <Figure place={:on_model} label="Confirmed fixed" pieces={pieces.confirmed}/>
      <Figure place={:outside} label={out_label(pieces.not_found)} pieces={pieces.out()}/>
    </dl>
  </div>
}

view Figure(place: Place, label: Str, pieces: Int) {
  <div class={place.name}><dt>{label}</dt><dd>"{pieces}"</dd></div>
}

view CorrectNameButton(item: ShownItem) {
  live decision = decisions.deciding_on(item.version, item.news)
  var is_asking = false

  fn correct_name(name: ItemName) {
    await @decision.send(seen => await Server.items.correct_name(seen, name))
  }

  <button class="small ghost" on.click={@is_asking = true}>
    <Icon name={icons.pencil}/>"Correct the name"
  </button>
  if @is_asking {
    <EntryDialog
      heading="Correct the name"
      detail="{item.name}: {tally(item.count)}"
      accept="Record the new name"
      on.close={@is_asking = false}
      on.submit={
        await correct_name(form)
        @is_asking = false
      }
    >
      <Field
        label="What should it be called?"
        name="name"
        value={item.name}
        data-never-store=""
        required
        autofocus
        autocomplete="off"
      />
      <p class="muted">
        "This changes no count. Like any entry, it cancels a clearance that stands."
      </p>
    </EntryDialog>
  }
}

view StillInsideButton(item: ShownItem) {
  live decision = decisions.deciding_on(item.version, item.news)
  live besides = if item.count.not_found > 0 {
    ", besides {item.count.not_found} not found"
  } else {
    ""
  }

  var is_asking = false

  fn report_still_inside(quantity: Quantity, note: Note) {
    await @decision.send(seen => await Server.items.report_still_inside(seen, quantity, note))
  }

  <button on.click={@is_asking = true}><Icon name={icons.undo_2}/>"Correct a carry-out"</button>
  if @is_asking {
    <EntryDialog
      heading="Still inside"
      detail="{item.name}: {item.count.carried_out} recorded as out{@besides}"
      accept="Record as loose"
      on.close={@is_asking = false}
      on.submit={
        await report_still_inside(form)
        @is_asking = false
      }
    >
      <CountField label="How many didn't come out?" most={item.count.carried_out}/>
      <Field label="Note (optional)" name="note" autocomplete="off"/>
    </EntryDialog>
  }
}

view TurnedUpButton(item: ShownItem) {
  live decision = decisions.deciding_on(item.version, item.news)
  var is_asking = false

  fn report_turned_up(quantity: Quantity, location: Location) {
    await @decision.send(seen => await Server.items.report_turned_up(seen, quantity, location))
  }

  <button on.click={@is_asking = true}>
    <Icon name={icons.locate_fixed}/>"Record a turning up"
  </button>
  if @is_asking {
    <EntryDialog
      heading="Turned up"
      detail="{item.name}: {item.count.not_found} not found"
      accept="Record as loose"
      on.close={@is_asking = false}
      on.submit={
        await report_turned_up(form)
        @is_asking = false
      }
    >
      <CountField label="How many turned up?" most={item.count.not_found}/>
      <Field label="Where?" name="location" required autocomplete="off"/>
      <p class="muted">"They count as loose until they're carried out or fixed."</p>
    </EntryDialog>
  }
}

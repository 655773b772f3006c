// One item: where each of its pieces is, and how it got there.
import calls { CallError, Seen }
import icons { Icon }
import ../../share/count { Count, Place }
import ../../share/inputs { ItemName, Location, Note, Quantity }
import ../../src/account
import ../../src/history
import ../../src/items { ShownItem }
import ../../src/versions { ItemVersion }
import ./decisions
import ./entry_parts { EntryList }
import ./item_parts { CountField, EntryDialog, out_label, tally }
import ./layout { Field }
import ./shell { Shell }

view ItemScreen(id: Int) at "/items/{id}" in Shell {
  live me = await Server.account.me()
  live item = await Server.items.one(id)
  live entries = await Server.history.of_item(id)

  <title>{@item.name}</title>
  <header>
    <hgroup>
      <h1>{@item.name}</h1>
      <p>
        "Item {id} · {@item.kind.label} · {@item.count.carried_in} carried in by {@item.brought.name}"
        if @item.carried_in_as != @item.name { " as “{@item.carried_in_as}”" }
      </p>
    </hgroup>
    if @me.may_record {
      <JobButton job={:correct_name} item={@item} class="small ghost">
        <Icon name={icons.pencil}/>"Correct the name"
      </JobButton>
      if @item.count.carried_out > 0 {
        <JobButton job={:still_inside} item={@item}>
          <Icon name={icons.undo_2}/>"Correct a carry-out"
        </JobButton>
      }
      if @item.count.not_found > 0 {
        <JobButton job={:turned_up} item={@item}>
          <Icon name={icons.locate_fixed}/>"Record a turning up"
        </JobButton>
      }
    }
  </header>
  <Whereabouts pieces={@item.count}/>
  <section class="card">
    <h2>"History"</h2>
    <EntryList entries={@entries}/>
  </section>
}

view Whereabouts(pieces: Count) {
  <div class="card stack">
    <div class="bar" aria-hidden="true">
      for place in Place.all if pieces.at(place) > 0 {
        <span class={place.name} style.flex-grow="{pieces.at(place)}"></span>
      }
    </div>
    <dl class="places">
      <Figure place={:loose} label="Loose inside" pieces={pieces.at(:loose)}/>
      if pieces.missing > 0 {
        <Figure place={:missing} label="Missing" pieces={pieces.missing}/>
      }
      <Figure place={:awaiting} label="To confirm" pieces={pieces.awaiting}/>
      <Figure place={:on_model} label="Confirmed fixed" pieces={pieces.confirmed}/>
      <Figure place={:outside} label={out_label(pieces.not_found)} pieces={pieces.out()}/>
    </dl>
  </div>
}

view Figure(place: Place, label: Str, pieces: Int) {
  <div class={place.name}><dt>{label}</dt><dd>"{pieces}"</dd></div>
}

table Job      | heading: Str       | accept: Str {
  correct_name | "Correct the name" | "Record the new name"
  still_inside | "Still inside"     | "Record as loose"
  turned_up    | "Turned up"        | "Record as loose"
}

// Each button has a decision of its own, so it isn't stopped by the change that brought it.
// allow(unchecked-edit): Each save has a `Seen`, which it gets from its decision's `send`.
view JobButton(job: Job, item: ShownItem, children: view(), ...button) {
  live decision = decisions.deciding_on(item.version, item.news)
  var is_open = false

  fn save(call: fn(Seen<ItemVersion>) fails CallError) {
    await @decision.send(call)
    @is_open = false
  }

  fn correct_name(name: ItemName) {
    await save(seen => await Server.items.correct_name(seen, name))
  }

  fn still_inside(quantity: Quantity, note: Note) {
    await save(seen => await Server.items.report_still_inside(seen, quantity, note))
  }

  fn turned_up(quantity: Quantity, location: Location) {
    await save(seen => await Server.items.report_turned_up(seen, quantity, location))
  }

  <button ... on.click={@is_open = true}>children()</button>
  if @is_open {
    match job {
      :correct_name => <JobDialog
        job={job}
        item={item}
        is_open={edit @is_open}
        on.submit={await correct_name(form)}
      />
      :still_inside => <JobDialog
        job={job}
        item={item}
        is_open={edit @is_open}
        on.submit={await still_inside(form)}
      />
      :turned_up => <JobDialog
        job={job}
        item={item}
        is_open={edit @is_open}
        on.submit={await turned_up(form)}
      />
    }
  }
}

view JobDialog(job: Job, item: ShownItem, edit is_open: Bool, ...EntryDialog) {
  <EntryDialog
    heading={job.heading}
    detail="{item.name}: {detail(job, item.count)}"
    accept={job.accept}
    on.close={@is_open = false}
    ...
  >
    match job {
      :correct_name => {
        <Field
          label="What should it be called?"
          name="name"
          value={item.name}
          data-never-store=""
          required
          autofocus
          autocomplete="off"
        />
        <p class="muted">
          "This changes no count. Like any entry, it cancels a clearance that stands."
        </p>
      }
      :still_inside => {
        <CountField label="How many didn't come out?" most={item.count.carried_out}/>
        <Field label="Note (optional)" name="note" autocomplete="off"/>
      }
      :turned_up => {
        <CountField label="How many turned up?" most={item.count.not_found}/>
        <Field label="Where?" name="location" required autocomplete="off"/>
        <p class="muted">"They count as loose until they're carried out or fixed."</p>
      }
    }
  </EntryDialog>
}

fn detail(job: Job, pieces: Count) -> Text {
  match job {
    :correct_name => tally(pieces)
    :still_inside if pieces.not_found == 0 => "{pieces.carried_out} recorded as out"
    :still_inside => "{pieces.carried_out} recorded as out, besides {pieces.not_found} not found"
    :turned_up => "{pieces.not_found} not found"
  }
}

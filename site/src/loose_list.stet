// What's loose in the tunnel, under the name of whoever brought it in.
import avatar { Avatar }
import icons { Icon }
import widgets/relative_time { RelativeTime }
import ../../share/inputs { Location, Note, Quantity, Reason }
import ../../src/account { Me }
import ../../src/fixings
import ../../src/items { ShownItem }
import ../../src/searches
import ./decisions
import ./item_parts { CountField, EntryDialog, KindIcon, tally }
import ./layout { Field }

data Carrier { key id: Text, name: Text, brought: List<ShownItem> = [] }

// The reader's own things come first, and then everyone else's by name.
fn by_carrier(loose: [ShownItem], my_id: Str) -> List<Carrier> {
  var carriers = Map<Text, Carrier>()
  for item in loose {
    (id, name) = (item.brought.user_id, item.brought.name)
    carriers.get_or_insert(id, Carrier { id, name }).brought.push(item)
  }

  carriers.values().sorted_by(carrier => (carrier.id != my_id, carrier.name[..]))
}

pub view LooseList(loose: List<ShownItem>, me: Me) {
  <section class="stack" id="loose">
    <h2>"Loose inside"</h2>
    if loose.is_empty() { <p class="empty">"Nothing is loose in the tunnel."</p> }
    for carrier in by_carrier(loose, me.id) {
      pieces = carrier.brought.sum(item => Int(item.count.at(:loose)))
      <div class="card carrier">
        <header class="row">
          <Avatar name={carrier.name}/>
          <h3>
            {carrier.name} if carrier.id == me.id { " (you)" }
          </h3>
          <span class="badge danger end">{pieces.with_noun("piece", "pieces")}</span>
        </header>
        <ul>
          for item in carrier.brought { <LooseRow item={item} may_record={me.may_record}/> }
        </ul>
      </div>
    }
  </section>
}

type Step = carry_out | fix | report

view LooseRow(item: ShownItem, may_record: Bool) {
  live decision = decisions.deciding_on(item.version, item.news)
  live left = item.count.at(:loose)
  live summary = "{item.name}: {tally(item.count)} · {@left} loose"
  var step: Step? = none

  fn carry_out(quantity: Quantity, note: Note) {
    await @decision.send(seen => await Server.items.carry_out(seen, quantity, note))
  }

  fn fix(quantity: Quantity, location: Location) {
    await @decision.send(seen => _ = await Server.fixings.fix(seen, quantity, location))
  }

  fn report_missing(quantity: Quantity, reason: Reason) {
    await @decision.send(seen => _ = await Server.searches.report_missing(seen, quantity, reason))
  }

  <li>
    <b class="pieces">"{@left}"</b>
    <div class="what">
      <a class="item-name" href="/items/{item.id}">{item.name}</a>
      <small class="muted">
        <KindIcon kind={item.kind}/>
        <span class="tally">{tally(item.count)}</span>
        " · "
        <RelativeTime at={item.brought.at} is_past={true}/>
      </small>
    </div>
    if may_record {
      <div class="row buttons">
        <button aria-label="Carry out {item.name}" on.click={@step = :carry_out}>
          <Icon name={icons.arrow_left_from_line}/>
          "Carry out"
        </button>
        <button class="ghost" aria-label="Fix to model: {item.name}" on.click={@step = :fix}>
          "Fix to model"
        </button>
        <button class="ghost" aria-label="Report missing: {item.name}" on.click={@step = :report}>
          "Missing"
        </button>
      </div>
    }
    if @step == :carry_out {
      <EntryDialog
        heading="Carry out"
        detail={@summary}
        accept="Record as out"
        on.close={@step = none}
        on.submit={
          await carry_out(form)
          if @step == :carry_out { @step = none }
        }
      >
        <CountField label="How many did you count outside?" most={@left}/>
        <Field label="Note (optional)" name="note" autocomplete="off"/>
      </EntryDialog>
    }
    if @step == :fix {
      <EntryDialog
        heading="Fix to the model"
        detail={@summary}
        accept="Record as fixed"
        on.close={@step = none}
        on.submit={
          await fix(form)
          if @step == :fix { @step = none }
        }
      >
        <CountField label="How many did you fix?" most={@left}/>
        <Field
          label="Where on the model?"
          name="location"
          placeholder="Port flap, outer bracket"
          required
        />
        <p class="muted">"Record only what you fixed yourself. Someone else then confirms it."</p>
      </EntryDialog>
    }
    if @step == :report {
      <EntryDialog
        heading="Report missing"
        detail={@summary}
        accept="Record as missing"
        on.close={@step = none}
        on.submit={
          await report_missing(form)
          if @step == :report { @step = none }
        }
      >
        <CountField label="How many are missing?" most={@left}/>
        <Field
          label="What happened?"
          name="reason"
          placeholder="Dropped, or miscounted"
          required
          autocomplete="off"
        />
      </EntryDialog>
    }
  </li>
}

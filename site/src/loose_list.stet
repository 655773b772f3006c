// What's loose in the tunnel, under the name of whoever brought it in.
import avatar { Avatar }
import calls { CallError, Seen }
import icons { Icon }
import widgets/relative_time { RelativeTime }
import ../../share/inputs { Location, Note, Quantity, Reason }
import ../../src/account { Me }
import ../../src/fixings
import ../../src/items { ShownItem }
import ../../src/searches
import ../../src/versions { ItemVersion }
import ./decisions
import ./item_parts { CountField, EntryDialog, KindIcon, tally }
import ./layout { Field }

data Carrier { key id: Text, name: Text, brought: List<ShownItem> = [] }

// The reader's own things come first, and then everyone else's by name.
fn by_carrier(loose: [ShownItem], my_id: Str) -> List<Carrier> {
  var carriers = Map<Text, Carrier>()
  for item in loose {
    (id, name) = (item.brought.user_id, item.brought.name)
    carriers.get_or_insert(id, Carrier { id, name }).brought.push(item)
  }

  carriers.values().sorted_by(carrier => (carrier.id != my_id, carrier.name[..]))
}

pub view LooseList(loose: List<ShownItem>, me: Me) {
  <section class="stack" id="loose">
    <h2>"Loose inside"</h2>
    if loose.is_empty() { <p class="empty">"Nothing is loose in the tunnel."</p> }
    for carrier in by_carrier(loose, me.id) {
      pieces = carrier.brought.sum(item => Int(item.count.at(:loose)))
      <div class="card carrier">
        <header class="row">
          <Avatar name={carrier.name}/>
          <h3>
            {carrier.name} if carrier.id == me.id { " (you)" }
          </h3>
          <span class="badge danger end">{pieces.with_noun("piece", "pieces")}</span>
        </header>
        <ul>
          for item in carrier.brought { <LooseRow item={item} may_record={me.may_record}/> }
        </ul>
      </div>
    }
  </section>
}

table Job   | heading: Str       | question: Str                     | accept: Str {
  carry_out | "Carry out"        | "How many did you count outside?" | "Record as out"
  fix       | "Fix to the model" | "How many did you fix?"           | "Record as fixed"
  report    | "Report missing"   | "How many are missing?"           | "Record as missing"
}

// The row's three jobs share a decision, so a colleague's count stops just the first that's tried.
// allow(unchecked-edit): Each save has a `Seen`, which it gets from its decision's `send`.
view LooseRow(item: ShownItem, may_record: Bool) {
  live decision = decisions.deciding_on(item.version, item.news)
  live left = item.count.at(:loose)
  var asking: Job? = none

  fn save(job: Job, call: fn(Seen<ItemVersion>) fails CallError) {
    await @decision.send(call)

    // During a long wait, they may have left this job's dialog and opened another's.
    if @asking == job { @asking = none }
  }

  fn carry_out(quantity: Quantity, note: Note) {
    await save(:carry_out, seen => await Server.items.carry_out(seen, quantity, note))
  }

  fn fix(quantity: Quantity, location: Location) {
    await save(:fix, seen => _ = await Server.fixings.fix(seen, quantity, location))
  }

  fn report(quantity: Quantity, reason: Reason) {
    await save(:report, seen => _ = await Server.searches.report_missing(seen, quantity, reason))
  }

  <li>
    <b class="pieces">"{@left}"</b>
    <div class="what">
      <a class="item-name" href="/items/{item.id}">{item.name}</a>
      <small class="muted">
        <KindIcon kind={item.kind}/>
        <span class="tally">{tally(item.count)}</span>
        " · "
        <RelativeTime at={item.brought.at} is_past={true}/>
      </small>
    </div>
    if may_record {
      <div class="row buttons">
        <button aria-label="Carry out {item.name}" on.click={@asking = :carry_out}>
          <Icon name={icons.arrow_left_from_line}/>
          "Carry out"
        </button>
        <button class="ghost" aria-label="Fix to model: {item.name}" on.click={@asking = :fix}>
          "Fix to model"
        </button>
        <button class="ghost" aria-label="Report missing: {item.name}" on.click={@asking = :report}>
          "Missing"
        </button>
      </div>
    }
    if @asking is some(job) {
      match job {
        :carry_out => <JobDialog
          job={job}
          item={item}
          asking={edit @asking}
          on.submit={await carry_out(form)}
        />
        :fix => <JobDialog job={job} item={item} asking={edit @asking} on.submit={await fix(form)}/>
        :report => <JobDialog
          job={job}
          item={item}
          asking={edit @asking}
          on.submit={await report(form)}
        />
      }
    }
  </li>
}

view JobDialog(job: Job, item: ShownItem, edit asking: Job?, ...EntryDialog) {
  left = item.count.at(:loose)

  <EntryDialog
    heading={job.heading}
    detail="{item.name}: {tally(item.count)} · {left} loose"
    accept={job.accept}
    on.close={@asking = none}
    ...
  >
    <CountField label={job.question} most={left}/>
    match job {
      :carry_out => <Field label="Note (optional)" name="note" autocomplete="off"/>
      :fix => {
        <Field
          label="Where on the model?"
          name="location"
          placeholder="Port flap, outer bracket"
          required
        />
        <p class="muted">"Record only what you fixed yourself. Someone else then confirms it."</p>
      }
      :report => <Field
        label="What happened?"
        name="reason"
        placeholder="Dropped, or miscounted"
        required
        autocomplete="off"
      />
    }
  </EntryDialog>
}

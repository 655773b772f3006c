// The searches that are open, and the steps that take each to its close.
import icons { Icon }
import widgets/dialog
import ../../share/areas { Area }
import ../../share/inputs { Location, Quantity, Reason }
import ../../src/account { Me }
import ../../src/searches { OpenSearch }
import ./decisions
import ./item_parts { CountField, EntryDialog, tally }
import ./layout { Field }
import ./search_parts { AreaChecks, SearchAim }

pub view OpenSearches(listed: List<OpenSearch>, me: Me) {
  start = listed.first()?.version.start else return

  <section class="stack" id="searches">
    <h2>"Open searches"</h2>
    for one in listed key one.search.number { <SearchCard open={one} me={me}/> }
    if me.may_record {
      <div class="card stack" role="group" aria-labelledby="walk">
        <h3 id="walk">"Which area have you checked?"</h3>
        <div class="walk">
          for area in Area.all {
            <CheckButton area={area} start={start} numbers={needing(listed, area, me.id)}/>
          }
        </div>
      </div>
    }
  </section>
}

// The searches for which this person hasn't yet checked that area.
fn needing(listed: [OpenSearch], area: Area, user_id: Str) -> List<Int> {
  listed
    .filter(one => not one.search.checks.any(it => it.area == area and it.user_id == user_id))
    .map(one => one.search.number)
}

view CheckButton(area: Area, start: Text, numbers: List<Int>) {
  // A search that's opened while the question is up isn't one that they were asked about.
  fn ask(asked_in: Text, asked_about: List<Int>) {
    if await dialog.confirm(
      "Have you checked the {area.label}?",
      detail: "This counts for {asked_about.map(it => "search {it}").join(", ")}, and can't be taken back.",
      accept: "Yes, I've checked it",
    ) {
      await Server.searches.check_area(area, asked_in, asked_about)
    }
  }

  <button disabled={numbers.is_empty()} on.click={await ask(copy start, copy numbers)}>
    if numbers.is_empty() { <Icon name={icons.check}/> } else { <Icon name={icons.flashlight}/> }
    {area.label}
  </button>
}

type Job = find | close

// allow(unchecked-edit): Each save has a `Seen`, which it gets from its decision's `send`.
view SearchCard(open: OpenSearch, me: Me) {
  live decision = decisions.deciding_on(open.version, open.news)
  live number = open.search.number
  var asking: Job? = none

  fn find(quantity: Quantity, location: Location) {
    await @decision.send(seen => await Server.searches.find(seen, quantity, location))
  }

  fn close(reason: Reason) {
    await @decision.send(seen => await Server.searches.close(seen, reason))
  }

  <article class="card stack search">
    <div class="row">
      <h3>"Search {@number}"</h3>
      if open.search.sought is not none {
        <span class="badge danger end">"{open.search.unfound.with_commas()} missing"</span>
      }
    </div>
    <SearchAim search={open.search}/>
    <AreaChecks checks={open.search.checks}/>
    <div class="row buttons">
      if me.may_record and open.search.sought is not none {
        <button aria-label="Record a find for search {@number}" on.click={@asking = :find}>
          <Icon name={icons.locate_fixed}/>"Record a find"
        </button>
      }
      if me.may_lead {
        <button
          aria-label="Close search {@number}"
          disabled={not open.is_covered}
          on.click={@asking = :close}
        >
          "Close search"
        </button>
      }
      <small class="muted next">
        if open.is_covered {
          "A test lead can close it now."
        } else {
          "A test lead can close it once two people have checked each area."
        }
      </small>
    </div>
    if @asking == :find {
      <EntryDialog
        heading="Found"
        detail={summary(open)}
        accept="Record as found"
        on.close={@asking = none}
        on.submit={
          await find(form)

          // During a long wait, they may have left this dialog and opened the other.
          if @asking == :find { @asking = none }
        }
      >
        <CountField label="How many did you find?" most={open.search.unfound}/>
        <Field label="Where?" name="location" required autocomplete="off"/>
        <p class="muted">"They count as loose until they're carried out or fixed."</p>
      </EntryDialog>
    }
    if @asking == :close {
      <EntryDialog
        heading="Close search {@number}"
        detail={summary(open)}
        accept="Close it"
        on.close={@asking = none}
        on.submit={await close(form)}
      >
        <Field label="Why is it safe to stop?" name="reason" required autofocus autocomplete="off"/>
        if open.search.sought is not none {
          <p class="muted">
            "What's missing will count as out, and the certificate will say that it wasn't found."
          </p>
        }
      </EntryDialog>
    }
  </article>
}

// This has the item's whole count, since any change to it stops the person once.
fn summary(open: OpenSearch) -> Text {
  (some(sought), some(count)) = (open.search.sought, open.count) else return copy open.search.reason
  "{open.search.unfound} still missing in this search. {sought.name}: {tally(count)}"
}

// Opens a search for no item.
pub view OpenSearchButton(...button) {
  var is_asking = false

  <button ... on.click={@is_asking = true}><Icon name={icons.search}/>"Open a search"</button>
  if @is_asking {
    <EntryDialog
      heading="Open a search"
      detail="Nobody can sign until two people have checked each area. This doesn't stop the fan, so tell the operator too."
      accept="Open it"
      on.close={@is_asking = false}
      on.submit={
        _ = await Server.searches.open(form)
        @is_asking = false
      }
    >
      <Field
        label="Why?"
        name="reason"
        placeholder="Rattle near the fan"
        required
        autofocus
        autocomplete="off"
      />
      <p class="muted">
        "If a piece that was counted in is lost, press Missing beside its item instead."
      </p>
    </EntryDialog>
  }
}

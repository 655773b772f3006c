// The first screen: whether the tunnel is clear, and what's left to do if it isn't.
import ../../src/account
import ../../src/clearances
import ../../src/fixings
import ../../src/history
import ../../src/items
import ../../src/searches
import ../../src/status
import ./banner { Banner }
import ./carry_in_form { CarryInForm }
import ./entry_parts { EntryList }
import ./loose_list { LooseList }
import ./open_searches { OpenSearches }
import ./shell { Shell }
import ./waiting_list { WaitingList }

view BoardScreen() at "/" in Shell {
  live me = await Server.account.me()
  live loose = await Server.items.loose()
  live model = await Server.fixings.model()
  live searching = await Server.searches.list_open()
  live latest = await Server.status.current()
  live sheet = await Server.clearances.sheet()
  live entries = await Server.history.latest()

  <Banner latest={@latest} sheet={@sheet} me={@me}/>
  <div class="board">
    <div class="stack">
      if @me.may_record { <CarryInForm/> }
      if @me.may_manage_people {
        <div class="alert">
          <p>
            "Admins make no entries. "
            <a href="/people">"Invite the technicians and a test lead"</a>
            ", who keep the count."
          </p>
        </div>
      }
      <OpenSearches listed={@searching} me={@me}/>
      <LooseList loose={@loose} me={@me}/>
    </div>
    <div class="stack">
      <WaitingList
        waiting={@model.listed.map(it => copy it.fixing).filter(fixing => fixing.confirmed is none)}
        news={@model.news}
        me={@me}
      />
      if not @entries.is_empty() {
        <section class="stack">
          <div class="row"><h2>"Latest entries"</h2><a class="end" href="/log">"Whole log"</a></div>
          <EntryList entries={@entries}/>
        </section>
      }
    </div>
  </div>
}

// Every search that has been opened, each with its history.
import extra/data_table/pagination { Pagination }
import ../../src/searches { SearchRecord, ShownSearch }
import ./entry_parts { EntryList }
import ./search_parts { AreaChecks, SearchAim }
import ./shell { Shell }

view SearchesScreen(edit page: Int = 1) at "/searches" in Shell {
  live found = await Server.searches.list(@page)

  <title>"Searches"</title>
  <hgroup>
    <h1>"Searches"</h1>
    <p>"Every search, newest first. A closed one never changes."</p>
  </hgroup>
  if @found.records.is_empty() { <p class="empty">"Nobody has opened a search yet."</p> }
  for record in @found.records key record.search.number {
    <article class="card stack">
      <div class="row">
        <h2>"Search {record.search.number}"</h2><SearchBadge search={record.search}/>
      </div>
      <Story record={record}/>
    </article>
  }
  if @found.page_count > 1 {
    <Pagination
      page={@page.clamp(1, @found.page_count)}
      page_count={@found.page_count}
      on.change={@page = value}
    />
  }
}

// An entry links here, since a search's page in the list keeps changing.
view SearchScreen(number: Int) at "/searches/{number}" in Shell {
  live record = await Server.searches.one(number)

  <title>"Search {number}"</title>
  <div class="row"><h1>"Search {number}"</h1><SearchBadge search={@record.search}/></div>
  <article class="card stack"><Story record={@record}/></article>
}

view SearchBadge(search: ShownSearch) {
  if search.closing is none {
    <span class="badge danger">"Open"</span>
  } else if search.unfound > 0 {
    <span class="badge warning">"Closed, {search.unfound.with_commas()} not found"</span>
  } else {
    <span class="badge">"Closed"</span>
  }
}

view Story(record: SearchRecord) {
  <SearchAim search={record.search}/>
  <AreaChecks checks={record.search.checks}/>
  <EntryList entries={record.history}/>
}

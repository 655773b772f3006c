// Starts the server, which embeds the built page. Its settings are HOST, PORT, HOSTS, DATA,
// STET_BEHIND_PROXY, ADMIN_EMAIL, ADMIN_PASSWORD and those in mail_settings.stet.

import cores
import settings { Given }
import system
import server/built_page
import server/compression
import server/config
import server/earlier_pages
import server/http
import server/rules
import server/saved_state
import ./news
import ./people
import ./routes
import ./state { database }
import ./unsaved { Doubts }

// Nobody is answered until any clearance that stood has been ended.
claim before http.serve { end_standing_clearance returned _ }

// If this fails, the server doesn't start.
fn end_standing_clearance() {
  claim if succeeds {
    state.State.record_restart returned _ or saved_clearance returned none
  }

  claim if succeeds { saved_state.Database.change never failed }

  // After a crash, a store with no room may refuse even a change that edits nothing.
  if saved_clearance() is none { return }

  database.change(rules.no_caller(), (db, tx) => {
    tx.allow_when_full()
    db.record_restart(tx)
  })
}

fn saved_clearance() -> Int? {
  claim any state.State.standing_clearance(_) returned found { found == result }

  database.state().standing_clearance()
}

fn main() {
  system.private_file_modes()  // so that this machine's other users can't read what it saves
  host = settings.host("HOST") else "127.0.0.1"
  port = settings.port("PORT") else 8080
  routes.config().validate(host)  // so that a bad setting stops it before it upgrades the data
  var page = built_page.load()
  with saved_state.Store = database.open(state.store_options),
      Given = settings.give(news.Start()),
      Doubts = unsaved.Doubt() {
    end_standing_clearance()

    // After a deploy, a returning visitor then downloads only what has changed in the scripts.
    earlier_pages.remember(edit page, database.upload_folder().path)
    people.add_first_admin()

    // Up to four cores serve requests. They share what's provided above, and each has its own
    // copy of anything that's created inside this call (stet doc SERVICE.cores).
    cores.each(config.core_count(port), _ => {
      http.serve(
        host,
        port,
        routes.config(),
        routes.identify,
        routes.error_response,
        store: database.upkeep(),
        router => {
          routes.add(edit router)

          router.public_page("GET /*", page)
          router.health("/healthz", () => true)
        },
        order: compression.Gzipped(unsaved.TimingEntries {}),
      )
    })
  }
}

// What the page says of the tunnel, and when it stops believing what it last heard.
import icons { Icon }
import locale
import tab
import ../../share/verdicts { Contact, Status, Verdict }
import ../../src/status

const time_between_questions = 2s
const oldest_answer = 10s  // This allows for a few slow replies.

// A tablet's ticks may stand still while it sleeps, and its date may be set back, so this has both.
type Stopwatch { date: Moment, ticks: MonotonicTime }

fn Stopwatch.new() -> Stopwatch { Stopwatch { date: Clock.now(), ticks: Clock.monotonic() } }
fn Stopwatch.elapsed(self) -> Duration { max(Clock.now() - @date, Clock.monotonic() - @ticks) }

// This outlasts a screen, so that going Back to an old one doesn't pass for a new answer.
var contact = Contact.starting

task start_listening { believe(:starting, Stopwatch()) }

// An answer may be as old as its question, so its time runs from the asking.
action ask_what_stands() {
  skip if running

  asked = Stopwatch()
  (answer, doubted) = await all(
    () => await Server.status.current(),
    () => await Server.status.doubted(),
  ) catch _ {
    return  // The last answer will run out.
  }

  believe(answer.as_answer(doubted), asked)
}

action believe(learned: Contact, age: Stopwatch) {
  restart if running

  @contact = learned
  while age.elapsed() < oldest_answer { await sleep(min(1s, oldest_answer - age.elapsed())) }
  @contact = :cut_off
}

pub helper judge(latest: Status) {
  // Each answer also becomes `latest`, so restarting on all of that would ask without a pause.
  task keep_asking {
    run while tab.visible
    restart on latest.clearance

    loop {
      ask_what_stands()
      await sleep(time_between_questions)
    }
  }

  pub live verdict = latest.verdict(@contact)
}

pub fn upholds(latest: Status, clearance: Int) -> Bool { latest.upholds(clearance, @contact) }

// The headline, and a sentence that says why.
pub view Statement(verdict: Verdict, latest: Status) {
  <div class="statement" role="status">
    <h1><VerdictIcon verdict={verdict}/>{verdict.headline}</h1>
    <p>{explanation(verdict, latest)}</p>
  </div>
}

// Each has its own shape, for those who can't go by the color.
pub view VerdictIcon(verdict: Verdict) {
  match verdict {
    :clear => <Icon name={icons.circle_check}/>
    :unsigned => <Icon name={icons.triangle_alert}/>
    :unbalanced => <Icon name={icons.octagon_x}/>
    :checking => <Icon name={icons.hourglass}/>
    :unknown => <Icon name={icons.wifi_off}/>
  }
}

fn explanation(verdict: Verdict, latest: Status) -> Text {
  if verdict is :unknown and @contact is :in_doubt {
    return "Someone made an entry that the server hasn't been able to save. Treat the tunnel as not clear."
  }

  if verdict is :unknown {
    return "This screen has lost touch with the server. Treat the tunnel as not clear."
  }

  if verdict is :checking {
    return "This screen is checking with the server. Treat the tunnel as not clear."
  }

  if latest.clearance is some(standing) {
    return "Clearance {standing.number}, signed by {standing.signed_by} on {locale.date_time(standing.signed_at)}."
  }

  if latest.open_searches == 0 {
    return what_is_left(latest)
      else "The count balances, but the tunnel isn't clear until a test lead signs."
  }

  searches = latest.open_searches.with_noun("search is", "searches are")
  searching = "{searches} open, and {pieces_are(latest.missing)} missing."
  if what_is_left(latest) is some(rest) { "{searching} {rest}" } else { searching }
}

fn what_is_left(latest: Status) -> Text? {
  match (latest.loose, latest.awaiting) {
    (0, 0) => none
    (loose, 0) => "{pieces_are(loose)} loose inside."
    (0, awaiting) => "{pieces_are(awaiting)} waiting to be confirmed."
    (loose, awaiting) =>
      "{pieces_are(loose)} loose inside, and {pieces_are(awaiting)} waiting to be confirmed."
  }
}

fn pieces_are(count: Int) -> Text { count.with_noun("piece is", "pieces are") }

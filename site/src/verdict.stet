// What the page says of the tunnel, and when it stops believing what it last heard.
import icons { Icon }
import locale
import ../../share/verdicts { Contact, Status, Verdict }

// The server speaks every two seconds, so this allows for a few slow replies.
const longest_silence_seconds = 10

// These outlast a screen, so that going Back to an old one doesn't pass for news.
var last_heard: Moment? = none
var contact = Contact.starting

action await_next_word() {
  restart if running

  @contact = :in_touch

  // Timers stand still while a tablet sleeps, and its clock may be set back, so this goes by both.
  deadline = Clock.now() + 1s * longest_silence_seconds
  for _ in 0..longest_silence_seconds {
    await sleep(1s)
    if Clock.now() >= deadline { break }
  }

  @contact = :cut_off
}

pub helper judge(latest: Status) {
  task listen {
    restart on latest.as_of

    if @last_heard != latest.as_of {
      @last_heard = latest.as_of
      await_next_word()
    }
  }

  pub live verdict = latest.verdict(@contact)
}

pub fn upholds(latest: Status, clearance: Int) -> Bool { latest.upholds(clearance, @contact) }

// The headline, and a sentence that says why.
pub view Statement(verdict: Verdict, latest: Status) {
  <div class="statement" role="status">
    <h1><VerdictIcon verdict={verdict}/>{verdict.headline}</h1>
    <p>{explanation(verdict, latest)}</p>
  </div>
}

// Each has its own shape, for those who can't go by the color.
pub view VerdictIcon(verdict: Verdict) {
  match verdict {
    :clear => <Icon name={icons.circle_check}/>
    :unsigned => <Icon name={icons.triangle_alert}/>
    :unbalanced => <Icon name={icons.octagon_x}/>
    :checking => <Icon name={icons.hourglass}/>
    :unknown => <Icon name={icons.wifi_off}/>
  }
}

fn explanation(verdict: Verdict, latest: Status) -> Text {
  if verdict is :unknown {
    return "This screen has lost touch with the server. Treat the tunnel as not clear."
  }

  if verdict is :checking {
    return "This screen is starting. Treat the tunnel as not clear."
  }

  if latest.clearance is some(standing) {
    return "Clearance {standing.number}, signed by {standing.signed_by} on {locale.date_time(standing.signed_at)}."
  }

  match (latest.loose, latest.awaiting) {
    (0, 0) => "The count balances, but the tunnel isn't clear until a test lead signs."
    (loose, 0) => "{pieces_are(loose)} loose inside."
    (0, awaiting) => "{pieces_are(awaiting)} waiting to be confirmed."
    (loose, awaiting) =>
      "{pieces_are(loose)} loose inside, and {pieces_are(awaiting)} waiting to be confirmed."
  }
}

fn pieces_are(count: Int) -> Text { count.with_noun("piece is", "pieces are") }

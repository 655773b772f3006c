// The fixings that need a second person.
import icons { Icon }
import widgets/dialog
import widgets/relative_time { RelativeTime }
import ../../share/inputs { Reason }
import ../../src/account { Me }
import ../../src/fixings
import ../../src/news { News }
import ../../src/shown_fixings { ShownFixing }
import ../../src/versions { WaitingVersion }
import ./decisions
import ./item_parts { EntryDialog }
import ./layout { Field }

pub view WaitingList(waiting: List<ShownFixing>, news: News, me: Me) {
  <section class="stack" id="waiting">
    <h2>"Waiting for a second person"</h2>
    if waiting.is_empty() { <p class="empty">"No fixing needs confirming."</p> }
    for fixing in waiting { <WaitingCard fixing={fixing} news={news} me={me}/> }
  </section>
}

view WaitingCard(fixing: ShownFixing, news: News, me: Me) {
  live confirming = decisions.deciding_on(fixing, news)
  live sending_back =
    decisions.deciding_on(WaitingVersion { start: news.start, id: fixing.id }, news)
  live what = "{fixing.name} ({fixing.quantity.with_noun("piece", "pieces")})"
  var is_sending_back = false

  fn confirm() {
    if await dialog.confirm(
      "Have you seen it for yourself?",
      detail: "You're confirming {@what} as secure. Where: {fixing.location}.",
      accept: "Yes, confirm",
    ) {
      await @confirming.send(seen => await Server.fixings.confirm(seen))
    }
  }

  fn send_back(reason: Reason) {
    await @sending_back.send(seen => await Server.fixings.send_back(seen, reason))
  }

  <article class="card stack">
    <div class="summary">
      <b class="pieces">"{fixing.quantity}"</b>
      <div class="what">
        <a class="item-name" href="/items/{fixing.item_id}">{fixing.name}</a>
        <span>{fixing.location}</span>
        <small class="muted">
          "Fixed by {fixing.fixed.name} · " <RelativeTime at={fixing.fixed.at} is_past={true}/>
        </small>
      </div>
    </div>
    if me.may_record {
      <div class="row">
        if fixing.fixed.user_id == me.id {
          <span class="badge warning">"Someone else confirms this"</span>
        } else {
          <button aria-label="Confirm {@what}" on.click={await confirm()}>
            <Icon name={icons.check}/>"Confirm"
          </button>
        }
        <button class="ghost end" aria-label="Send back {@what}" on.click={@is_sending_back = true}>
          "Send back"
        </button>
      </div>
    }
    if @is_sending_back {
      <EntryDialog
        heading="Send back"
        detail="{@what} will count as loose again."
        accept="Mark as loose"
        on.close={@is_sending_back = false}
        on.submit={await send_back(form)}
      >
        <Field label="What's wrong?" name="reason" required autofocus/>
      </EntryDialog>
    }
  </article>
}

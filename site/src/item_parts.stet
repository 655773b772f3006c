// Small views that several screens use to show an item, or to ask about one.
import icons { Icon }
import widgets/dialog
import ../../share/count { Count }
import ../../share/inputs { Kind }

pub view KindIcon(kind: Kind) {
  match kind {
    :tool => <Icon name={icons.wrench}/>
    :part => <Icon name={icons.bolt}/>
  }
}

// What to call the number out, which mustn't pass off lost pieces as carried out.
pub fn out_label(not_found: Int) -> Text {
  if not_found == 0 { "Carried out" } else { "Out, of which {not_found.with_commas()} not found" }
}

// A dialog that makes one entry. Its children are the fields. Give each job an `on.submit` of its
// own, since a blank field only gets its type's message if the handler passes `form` to one call.
//
// The caller closes it after a save, unless every save removes the caller, and the dialog with it.
// That's so of a sending back, a search's closing and a withdrawal.
pub view EntryDialog(heading: Str, detail: Str, accept: Str, on.close, children: view(), ...form) {
  <dialog.Dialog aria-label={heading} on.close={on.close()}>
    <form ...>
      <hgroup><h2>{heading}</h2><p>{detail}</p></hgroup>
      children()
      <footer>
        <button type="button" on.click={on.close()}>"Cancel"</button>
        <button class="primary">{accept}</button>
      </footer>
    </form>
  </dialog.Dialog>
}

// This starts out blank unless there's only one piece, and keeps nothing from an earlier try. So a
// person counts what's in their hand, and doesn't just accept the number that would balance.
pub view CountField(label: Str, most: Int) {
  <div>
    <label>
      {label}
      <input
        name="quantity"
        type="number"
        min="1"
        value={if most == 1 { "1" } else { "" }}
        data-never-store=""
        required
        autofocus
      />
    </label>
  </div>
}

// Gives a line such as "12 in · 2 out · 4 fixed", and leaves out the zeros.
pub fn tally(of: Count) -> Text {
  parts: List<(Int, Text)> = [
    (of.carried_in, "in"),
    (of.out(), if of.not_found > 0 { "out ({of.not_found} not found)" } else { "out" }),
    (of.confirmed, "fixed"),
    (of.awaiting, "to confirm"),
    (of.missing, "missing"),
  ]
  parts.filter(((pieces, _)) => pieces > 0).map(((pieces, word)) => "{pieces} {word}").join(" · ")
}

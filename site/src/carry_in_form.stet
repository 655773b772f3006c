// Recording what goes in. Names that have been used before are offered, to save typing at the door.
import icons { Icon }
import text_search
import widgets/combobox
import widgets/toasts
import ../../share/inputs { Kind }
import ../../src/items
import ./item_parts { KindIcon }
import ./layout { Field }

const most_suggestions = 8

pub view CarryInForm() {
  var typed = ""
  var kind = Kind.tool
  live known = Server.items.suggestions()
  live matches = (@known else []).filter(it => text_search.contains(it.name, @typed))

  // allow(unchecked-edit): A suggestion only fills in a new item, and replaces nothing.
  <form
    class="card carry-in"
    on.submit={
      _ = await Server.items.carry_in(form)
      toasts.show("Recorded as carried in.")
      form.reset()
      @typed = ""
      Window.focus("carry-in-name")
    }
  >
    <div class="name">
      <label for="carry-in-name">"What are you taking in?"</label>
      <combobox.Combobox
        id="carry-in-name"
        name="name"
        placeholder="3 mm hex key, M4 screw…"
        required
        text={@typed}
        options={@matches[..min(@matches.size, most_suggestions)]}
        no_options=""
        on.input={@typed = value}
        on.pick={(@typed, @kind) = (value.name, value.kind)}
      >
        view row(suggestion) { <KindIcon kind={suggestion.kind}/> {suggestion.name} }
      </combobox.Combobox>
    </div>
    <label>
      "Kind"
      <select name="kind" value={edit @kind}>
        for choice in Kind.all { <option value={choice.name}>{choice.label}</option> }
      </select>
    </label>
    <Field label="How many" name="quantity" type="number" min="1" data-never-store="" required/>
    <button class="primary"><Icon name={icons.log_in}/>"Carry in"</button>
  </form>
}

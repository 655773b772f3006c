// What an item is called. It keeps the name that it was carried in under, and each correction is
// saved beside that. So an entry, a certificate or a closed search can give the name of its time.
part of state

// Whether the item went by this name once that entry had been made.
pub spec fn State.had_name(self, item_id: Int, entry: Int, name: Str) -> Bool {
  is_original = @items.row(item_id)?.carried_in_as == name and every number: Int {
    number > entry or @corrections.row((item_id, number)) is none
  }

  is_original or any newest: Int {
    newest <= entry and @corrections.row((item_id, newest)) == name and every number: Int {
      if newest < number <= entry { @corrections.row((item_id, number)) is none }
    }
  }
}

pub spec fn State.goes_by(self, item_id: Int, name: Str) -> Bool {
  @had_name(item_id, @log.size(), name)
}

fn State.name_at(self, item_id: Int, entry: Int) -> Text {
  newest = @corrections.all().under(item_id).through((item_id, entry)).reversed().limit(1).values()
  if newest.first() is some(name) { return copy name }

  @items.read(item_id, item => copy item.carried_in_as)
    else fail calls.not_found("There's no item with that number.")
}

pub fn State.correct_name(edit self, tx: Tx, item_id: Int, name: ItemName) {
  permit(tx.role, :record)
  item = @items.get(item_id) else fail calls.not_found("There's no item with that number.")
  if name == @name_at(item_id, @log.size()) {
    fail calls.invalid("That's already its name.", field: "name")
  }

  last_entry = @write(tx, :corrected_name(item_id), "")
  @corrections.insert((item_id, last_entry), name)
  @items.put(item_id, Item { ..item, last_entry })
}

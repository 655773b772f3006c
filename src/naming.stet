// What an item is called. It keeps the name that it was carried in under, and each correction is
// saved beside that. So an entry, a certificate or a closed search can give the name of its time.
part of state

// Whether the item went by this name once that entry had been made.
pub spec fn State.had_name(self, item_id: Int, entry: Int, name: Str) -> Bool {
  is_original = @items.row(item_id)?.carried_in_as == name and every number: Int {
    number > entry or @corrections.row((item_id, number)) is none
  }

  is_original or any newest: Int {
    newest <= entry and @corrections.row((item_id, newest)) == name and every number: Int {
      if newest < number <= entry { @corrections.row((item_id, number)) is none }
    }
  }
}

pub spec fn State.goes_by(self, item_id: Int, name: Str) -> Bool {
  @had_name(item_id, @log.size(), name)
}

// Whether each entry that had been made still gives every item the name that it did.
spec fn State.keeps_past_names(self, before: State) -> Bool {
  every item_id: Int, entry: Int, name: Text {
    if entry <= before.log.size() and before.had_name(item_id, entry, name) {
      @had_name(item_id, entry, name)
    }
  }
}

// Whether one entry has given the item this name, and nothing else has changed.
pub spec fn State.has_corrected(self, before: State, item_id: Int, name: Str) -> Bool {
  last_entry = before.log.size() + 1
  @goes_by(item_id, name)
    and @log.size() == last_entry
    and @log.row(last_entry)?.event == Event.corrected_name(item_id)
    and before.items.row(item_id) is some(was)
    and @items.row(item_id) == Item { ..was, last_entry: @log.size() }
    and @items.differs_only_at(before.items, item_id)
    and @corrections.differs_only_at(before.corrections, (item_id, @log.size()))
    and identical(self, State { ..before, items: @items, log: @log, corrections: @corrections })
}

fn State.name_at(self, item_id: Int, entry: Int) -> Text {
  claim if succeeds { @had_name(item_id, entry, result) }
  claim if @items.row(item_id) is not none { succeeds }

  newest_first = @corrections.all().under(item_id).through((item_id, entry)).reversed()
  if newest_first.first() is some(newest) {
    prove newest.key().0 == item_id and @corrections.row(newest.key()) == newest.value()
    return copy newest.value()
  }

  @items.read(item_id, item => copy item.carried_in_as)
    else fail calls.not_found("There's no item with that number.")
}

pub fn State.correct_name(edit self, tx: Tx, item_id: Int, name: ItemName) {
  spec asked = (old self).items.row(item_id)
  claim succeeds
    == (is_crew(tx.role) and asked is not none and not (old self).goes_by(item_id, name))
  claim if succeeds { @has_corrected(old self, item_id, name) }

  permit(tx.role, :record)
  item = @items.get(item_id) else fail calls.not_found("There's no item with that number.")
  if name == @name_at(item_id, @log.size()) {
    fail calls.invalid("That's already its name.", field: "name")
  }

  last_entry = @write(tx, :corrected_name(item_id), "")
  @corrections.insert((item_id, last_entry), name)
  @items.put(item_id, Item { ..item, last_entry })
}

// Who may see and do what. Each way to read the tunnel's rows takes a `User`, which only a
// signed-in caller has, so an export that's open to visitors can't show a row by mistake.
part of state

pub fn State.all_items(self, _reader: User) -> List<(Int, Item)> { @items.all().to_list() }

const screws = Count { carried_in: 10, carried_out: 1, awaiting: 2, confirmed: 3 }

// The pieces that are loose, missing, awaiting, on the model, outside and not found after moving
// one of the screws.
fn places_after(move: Move) -> List<Int> {
  next = screws.after(move, 1) else panic("every place has a screw")
  Place.all.map(place => Int(next.at(place)))
}

test "each move takes pieces from one place to another" {
  expect places_after(:carried_out) == [3, 0, 2, 3, 2, 0]
  expect places_after(:still_inside) == [5, 0, 2, 3, 0, 0]
  expect places_after(:fixed) == [3, 0, 3, 3, 1, 0]
  expect places_after(:confirmed) == [4, 0, 1, 4, 1, 0]
  expect places_after(:sent_back) == [5, 0, 1, 3, 1, 0]
  expect places_after(:taken_off) == [5, 0, 2, 2, 1, 0]
  expect places_after(:left_with_model) == [4, 0, 2, 2, 2, 0]
  expect places_after(:went_missing) == [3, 1, 2, 3, 1, 0]
}

test "only loose pieces can be carried out" {
  expect screws.after(:carried_out, 4) is not none
  expect screws.after(:carried_out, 5) is none
}

test "a fixing doesn't count until it's confirmed" {
  expect not Count { carried_in: 4, carried_out: 1, awaiting: 3 }.is_balanced()
  expect Count { carried_in: 4, carried_out: 1, confirmed: 3 }.is_balanced()
}

test "a missing piece is unaccounted for, and isn't loose" {
  lost = Count { carried_in: 4, carried_out: 3, missing: 1 }
  expect Count { carried_in: 4, carried_out: 3 }.after(:went_missing, 1) == lost
  expect not lost.is_balanced() and lost.has_any_inside()
  expect lost.after(:found, 1) == Count { carried_in: 4, carried_out: 3 }
  expect lost.after(each(Move.carried_out, :fixed, :went_missing), 1) is none
}

test "a piece that wasn't found counts as out, but not as carried out" {
  lost = Count { carried_in: 4, carried_out: 3, not_found: 1 }
  expect Count { carried_in: 4, carried_out: 3, missing: 1 }.after(:given_up, 1) == lost
  expect lost.out() == 4 and lost.is_balanced() and not lost.has_any_inside()
  expect lost.after(:still_inside, 3) is not none and lost.after(:still_inside, 4) is none
  expect lost.after(:turned_up, 1) == Count { carried_in: 4, carried_out: 3 }
}

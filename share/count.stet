// The arithmetic of one item. Each of its pieces is in exactly one place, and a move takes some of
// them from one place to another.
import ./inputs { Quantity }

pub type Place =
  | loose      // inside the tunnel, and not fixed to anything
  | missing    // reported as lost, in a search that's still open
  | awaiting   // marked as fixed to the model, and waiting for a second person
  | on_model   // confirmed as fixed
  | outside    // carried out, by hand or on the model
  | not_found  // still missing when a lead closed its search, and so counted as out

pub table Move    | source: Place | target: Place {
  carried_out     | :loose        | :outside
  still_inside    | :outside      | :loose
  fixed           | :loose        | :awaiting
  confirmed       | :awaiting     | :on_model
  sent_back       | :awaiting     | :loose
  taken_off       | :on_model     | :loose
  left_with_model | :on_model     | :outside
  went_missing    | :loose        | :missing
  found           | :missing      | :loose
  given_up        | :missing      | :not_found
  turned_up       | :not_found    | :loose
}

// A piece that's lost has to be found, and so be loose again, before it can be carried out or
// fixed.
claim every move: Move {
  if move.source is :missing | :not_found { move.target is :loose | :not_found }
}

pub data Count {
  carried_in: Quantity,
  carried_out: Size = 0,
  awaiting: Size = 0,
  confirmed: Size = 0,
  missing: Size = 0,
  not_found: Size = 0,
} where carried_out + awaiting + confirmed + missing + not_found <= carried_in

pub fn Count.out(self) -> Size { @carried_out + @not_found }

// The brief's test for one item.
pub fn Count.is_balanced(self) -> Bool {
  // Whatever the sum says, a balanced item leaves nothing that could reach the fan.
  claim result == (@at(:loose) == 0 and @at(:awaiting) == 0 and @at(:missing) == 0)

  @carried_in == @out() + @confirmed
}

pub fn Count.has_any_inside(self) -> Bool { @out() < @carried_in }

pub fn Count.at(self, place: Place) -> Size {
  match place {
    :loose => @carried_in - @out() - @awaiting - @confirmed - @missing
    :missing => @missing
    :awaiting => @awaiting
    :on_model => @confirmed
    :outside => @carried_out
    :not_found => @not_found
  }
}

// Returns none if there aren't that many pieces to move.
pub fn Count.after(self, move: Move, quantity: Quantity) -> Count? {
  claim (result is none) == (quantity > @at(move.source))

  // No piece appears or vanishes.
  claim if result is some(next) {
    next.carried_in == @carried_in
      and next.at(move.source) == @at(move.source) - quantity
      and next.at(move.target) == @at(move.target) + quantity
      and every place: Place {
        place == move.source or place == move.target or next.at(place) == @at(place)
      }
  }

  if quantity > @at(move.source) { return none }
  Count {
    carried_in: @carried_in,
    carried_out: @carried_out + move.effect_on(:outside, quantity),
    awaiting: @awaiting + move.effect_on(:awaiting, quantity),
    confirmed: @confirmed + move.effect_on(:on_model, quantity),
    missing: @missing + move.effect_on(:missing, quantity),
    not_found: @not_found + move.effect_on(:not_found, quantity),
  }
}

// How many pieces a place gains by this move, which is negative if it loses them.
pub fn Move.effect_on(self, place: Place, quantity: Quantity) -> Int {
  if place == @target { quantity } else if place == @source { -quantity } else { 0 }
}

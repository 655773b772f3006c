// What the server reports of the tunnel, and the verdict that a screen draws from that. It's shared
// so that the claims in src/status.stet can follow a report all the way to its headline.

pub data StandingClearance { number: Int, signed_by: Text, signed_at: Moment }

pub data Status {
  loose: Int,
  awaiting: Int,
  missing: Int,
  open_searches: Int,
  clearance: StandingClearance?,
  as_of: Moment,  // A page is sent a new one every few seconds.
}

pub table Verdict | headline: Str {
  clear           | "Clear"
  unsigned        | "Not signed"
  unbalanced      | "Not clear"  // or a search is open
  checking        | "Checking"
  unknown         | "Status unknown"
}

claim every verdict: Verdict { (verdict.headline == "Clear") == (verdict is :clear) }

// What a screen has learned by asking the server. A status can't say how long it was on its way, so
// a screen only believes a clearance that was also the answer to a question of its own.
pub type Contact =
  | starting  // as on a visit's first screen, whose script may never come
  | in_touch(standing: Int?)  // the clearance that stood when it asked, a few seconds ago
  | in_doubt  // An entry would have ended the clearance that stood, and hasn't been saved.
  | cut_off

// The contact that a screen has, if this and `doubted` answer the questions that it has just asked.
pub fn Status.as_answer(self, doubted: Int?) -> Contact {
  standing = @clearance?.number
  if standing is not none and standing == doubted { :in_doubt } else { :in_touch(standing) }
}

pub fn Status.verdict(self, contact: Contact) -> Verdict {
  spec is_agreed = @clearance is some(it) and contact == :in_touch(it.number)
  spec has_nothing_left = @loose == 0 and @awaiting == 0 and @missing == 0 and @open_searches == 0
  claim (result is :clear) == (is_agreed and has_nothing_left)
  claim if @open_searches > 0 and contact is not :cut_off { result.headline == "Not clear" }

  verdict_for(
    is_cut_off: contact is :cut_off,
    is_settled: @loose == 0 and @awaiting == 0 and @missing == 0 and @open_searches == 0,
    is_signed: @clearance is not none,
    is_doubted: contact is :in_doubt,
    is_checked: contact == :in_touch(@clearance?.number),
  )
}

// Whether a screen may say that this clearance stands.
pub fn Status.upholds(self, number: Int, contact: Contact) -> Bool {
  claim if result { contact == :in_touch(number) }

  @verdict(contact) is :clear and @clearance?.number == number
}

table verdict_for(
  is_cut_off: Bool,
  is_settled: Bool,
  is_signed: Bool,
  is_doubted: Bool,
  is_checked: Bool,
) -> Verdict {
  true | _     | _     | _     | _     => :unknown
  _    | false | _     | _     | _     => :unbalanced
  _    | true  | false | _     | _     => :unsigned
  _    | true  | true  | true  | _     => :unknown
  _    | true  | true  | false | false => :checking
  _    | true  | true  | false | true  => :clear
}

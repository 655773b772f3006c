// What the server reports of the tunnel, and the verdict that a screen draws from that. It's shared
// so that the claims in src/status.stet can follow a report all the way to its headline.

pub data StandingClearance { number: Int, signed_by: Text, signed_at: Moment }

pub data Status {
  loose: Int,
  awaiting: Int,
  clearance: StandingClearance?,
  as_of: Moment,  // A page is sent a new one every few seconds, and so can tell if it's cut off.
}

pub table Verdict | headline: Str {
  clear           | "Clear"
  unsigned        | "Not signed"
  unbalanced      | "Not clear"
  checking        | "Checking"
  unknown         | "Status unknown"
}

claim every verdict: Verdict { (verdict.headline == "Clear") == (verdict is :clear) }

// Whether a screen is hearing from the server. The server draws a visit's first screen, which is
// `starting` until its script runs. That may be never, and it couldn't then take a "Clear" down.
pub type Contact = starting | in_touch | cut_off

pub fn Status.verdict(self, contact: Contact) -> Verdict {
  claim (result is :clear)
    == (contact is :in_touch and @clearance is not none and @loose == 0 and @awaiting == 0)

  verdict_for(
    contact,
    is_balanced: @loose == 0 and @awaiting == 0,
    is_signed: @clearance is not none,
  )
}

// Whether a screen may say that this clearance stands.
pub fn Status.upholds(self, number: Int, contact: Contact) -> Bool {
  claim if result { contact is :in_touch }

  @verdict(contact) is :clear and @clearance?.number == number
}

table verdict_for(contact: Contact, is_balanced: Bool, is_signed: Bool) -> Verdict {
  :cut_off  | _     | _     => :unknown
  _         | false | _     => :unbalanced
  _         | true  | false => :unsigned
  :starting | true  | true  => :checking
  :in_touch | true  | true  => :clear
}

// What an entry in the log can say that someone did, or that the server did.
pub table Action  | label: Str         | verb: Str {
  carried_in      | "Carried in"       | "carried in"
  carried_out     | "Carried out"      | "carried out"
  still_inside    | "Still inside"     | "reported as still inside"
  fixed           | "Fixed"            | "fixed"
  confirmed       | "Confirmed"        | "confirmed"
  sent_back       | "Sent back"        | "sent back"
  taken_off       | "Taken off"        | "took off"
  left_with_model | "Left with model"  | "sent out with the model"
  opened          | "Opened a search"  | "opened"
  found           | "Found"            | "found"
  checked         | "Checked"          | "checked"
  closed          | "Closed a search"  | "closed"
  turned_up       | "Turned up"        | "reported as turned up"
  corrected_name  | "Corrected a name" | "corrected the name"
  signed          | "Signed"           | "signed"
  withdrew        | "Withdrew"         | "withdrew"
  restarted       | "Server restarted" | "restarted, which ended"
  unsaved         | "Entry not saved"  | "couldn't save an entry, which ended"
}

// Whether it's one of the server's own entries, which end a clearance and are in nobody's name.
pub fn Action.is_server_ending(self) -> Bool { self is :restarted | :unsaved }

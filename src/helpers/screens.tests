// Reading a screen, and filling in its forms.
import test_tabs { BrowserTab, css }

// ## Reading

pub fn headline(tab: BrowserTab) -> Text { tab.texts(css(".statement h1")).join("") }

pub fn explanation(tab: BrowserTab) -> Text { tab.texts(css(".statement p")).join("") }

// What's written on the drawing of the tunnel.
pub fn labels(tab: BrowserTab) -> List<Text> { tab.texts(css("svg text")) }

// The texts in one column of a table, counting from 1.
pub fn column(tab: BrowserTab, position: Int) -> List<Text> {
  tab.texts(css("tbody tr > :nth-child({position})"))
}

pub const restart_warning = "Clearance 1 ended when the server restarted. Entries may be missing, so search the tunnel before signing again."

// ## Typing

pub const counted_out = "How many did you count outside?"
pub const new_name = "What should it be called?"
pub const record_name = "Record the new name"

pub fn carry_in_by_form(tab: BrowserTab, name: Str, quantity: Int) {
  tab.type("What are you taking in?", name)
  tab.type("How many", "{quantity}")
  tab.click("Carry in")
}

// Follows "A first clearance" in README.md, so change the two together.
import test_tabs { BrowserTab, css, open_tab }
import server/scenarios { Checkpoint, becomes_true, checkpoint, wait }
import ./helpers/accounts { mailed_code, sign_in_by_form }
import ./helpers/screens { carry_in_by_form, counted_out, explanation, headline }
import ./main { play }

fn accept_invitation(tab: BrowserTab, name: Str, since: Checkpoint) {
  tab.visit("/reset#{mailed_code(name, since)}")
  tab.type("Password", "8-letter")
  tab.click("Set password")
  tab.click("Sign in with it")
  sign_in_by_form(tab, name, "8-letter")
}

test "the README's example gets from a new server to a door that says clear"
    with scenarios, test_tabs {
  play(() => {
    (tab, since) = (open_tab("/"), checkpoint())
    sign_in_by_form(tab, "admin", "a-password")
    tab.click("People")
    for (name, role) in [("Ann", "Technician"), ("Lena", "Test lead")] {
      tab.click("Invite someone")
      tab.type("Their name", name)
      tab.type("Their email", "{name.lower_ascii()}@example.com")
      tab.type("Their role", role)
      tab.click("Invite")
      wait(1s)
    }

    accept_invitation(tab, "ann", since)
    tab.type("Kind", "Part")
    carry_in_by_form(tab, "M4 screw", 6)
    expect headline(tab) == "Not clear" and explanation(tab) == "6 pieces are loose inside."
    tab.click(css("button", text: "Fix to model"))
    tab.type("How many did you fix?", "4")
    tab.type("Where on the model?", "Port flap")
    tab.click("Record as fixed")
    tab.click(css("button", text: "Carry out"))
    tab.type(counted_out, "2")
    tab.click("Record as out")
    expect explanation(tab) == "4 pieces are waiting to be confirmed."

    accept_invitation(tab, "lena", since)
    tab.click(css("button", text: "Confirm"))
    tab.click("Yes, confirm")
    expect headline(tab) == "Not signed"
    tab.click("Review and sign")
    tab.type("Which run is it for?", "Run 1")
    tab.click("Sign the clearance")
    door = open_tab("/door", browser: "sign")
    expect becomes_true(3s, () => headline(door) == "Clear")

    carry_in_by_form(tab, "Torch", 1)
    expect becomes_true(3s, () => headline(door) == "Not clear")
  })
}

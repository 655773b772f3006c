import test_tabs { css }
import server/scenarios { kill, start }
import ./account { joined }
import ./main { play }

test "a carry-in counts once, even if it's sent again after the server is killed" with scenarios {
  play(() => {
    ann = joined("ann")
    same_call = ann.with_header("idempotency-key", "k1")
    expect same_call.send(Server.items.carry_in("M4 screw", :part, 6)) == 1
    kill()
    start([])
    expect same_call.send(Server.items.carry_in("M4 screw", :part, 6)) == 1
    expect ann.send(Server.items.list()).size == 1
  })
}

test "what's carried in is listed with who brought it" with scenarios, test_tabs {
  play(() => {
    tab = joined("ann").open_tab("/")
    tab.type("What is it?", "Torch")
    tab.click("Carry in")
    expect tab.texts(css("li")) == ["1 × Torch (ann)"]
  })
}

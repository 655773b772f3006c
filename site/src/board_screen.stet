// The first screen: whether the tunnel is clear, and what's left to do if it isn't.
import ../../src/account
import ../../src/items
import ./carry_in_form { CarryInForm }
import ./loose_list { LooseList }
import ./shell { Shell }

view BoardScreen() at "/" in Shell {
  live me = await Server.account.me()
  live loose = await Server.items.loose()

  <div class="board">
    <div class="stack">
      if @me.may_record { <CarryInForm/> }
      <LooseList loose={@loose} me={@me}/>
    </div>
  </div>
}

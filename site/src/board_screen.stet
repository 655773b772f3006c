// The first screen: what's in the tunnel now.
import ../../src/items
import ./layout { Field }
import ./shell { Shell }

view BoardScreen() at "/" in Shell {
  live inside = await Server.items.list()

  <h1>"In the tunnel"</h1>
  <form
    on.submit={
      _ = await Server.items.carry_in(form)
      form.reset()
    }
  >
    <Field label="What is it?" name="name" required/>
    <Field label="How many" name="quantity" type="number" value="1" required/>
    <select name="kind" aria-label="Kind">
      <option value="tool">"Tool"</option>
      <option value="part">"Part"</option>
    </select>
    <button class="primary">"Carry in"</button>
  </form>
  <ul class="list">
    for item in @inside {
      <li>"{item.count.carried_in} × {item.name} ({item.brought.name})"</li>
    }
  </ul>
}

// A member's own day.
import locale
import ../../src/items
import ../../src/today
import ./badges { Age }
import ./layout { Shell }

view TodayScreen() at "/" in Shell {
  live day = await Server.today.mine()

  <title>"Today"</title>
  <header>
    <hgroup><h1>"Today"</h1><p>{locale.date(@day.date, :full)}</p></hgroup>
  </header>
  <PlanForm/>
  <ul class="list open-items">
    for item in @day.open {
      <li><span class="title">{item.title}</span><Age days={item.age}/></li>
    }
  </ul>
}

view PlanForm() {
  <form
    class="row"
    on.submit={
      _ = await Server.items.plan(form)
      form.reset()
    }
  >
    <div>
      <input
        name="title"
        aria-label="What do you plan to do?"
        placeholder="What do you plan to do?"
        autocomplete="off"
        required
      />
    </div>
    <button>"Add"</button>
  </form>
}

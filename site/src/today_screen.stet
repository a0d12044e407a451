// A member's own day.
import locale
import ../../src/items
import ../../src/today
import ./item_row { EndedRow, OpenRow }
import ./layout { Shell }

view TodayScreen() at "/" in Shell {
  live day = await Server.today.mine()

  <title>"Today"</title>
  <header>
    <hgroup><h1>"Today"</h1><p>{locale.date(@day.date, :full)}</p></hgroup>
  </header>
  <section class="stack">
    <h2>"Your plan"</h2>
    <PlanForm/>
    if @day.open.is_empty() {
      <p class="empty">"Nothing is open. What you add stays here until you tick it off."</p>
    }
    <ul class="items open-items" tabindex="-1">
      for item in @day.open key item.card.id { <OpenRow item={item}/> }
    </ul>
    if not @day.ended.is_empty() {
      <h2>"Off your list"</h2>
      <ul class="items ended-items">
        for item in @day.ended { <EndedRow item={item} today={@day.date}/> }
      </ul>
    }
  </section>
}

view PlanForm() {
  <form
    class="row"
    on.submit={
      _ = await Server.items.plan(form)
      form.reset()
    }
  >
    <div>
      <input
        name="title"
        aria-label="What do you plan to do?"
        placeholder="What do you plan to do?"
        autocomplete="off"
        required
      />
    </div>
    <button>"Add"</button>
  </form>
}

// A member's own day.
import locale
import /share/bidi
import ../../src/chains { Waiter }
import ../../src/items
import ../../src/today { MyDay }
import ./check_in { CheckInCard }
import ./item_row { EndedRow, OpenRow }
import ./layout { Shell }
import ./offer_inbox { OfferInbox }
import ./time_away { TimeAwayCard }
import ./waiter_list { WaiterList }

view TodayScreen() at "/" in Shell {
  live day = await Server.today.mine()

  <title>"Today"</title>
  <header>
    <hgroup><h1>"Today"</h1><p>{locale.date(@day.date, :full)}</p></hgroup>
  </header>

  // On a phone, the chains come after the plan, where they could be missed.
  if not @day.waiters.is_empty() {
    <a class="alert primary narrow-only" href="#waiting-on-you">
      "Waiting on you: {locale.list(@day.waiters.map(waiter => bidi.isolate(waiter.name)))}"
    </a>
  }
  <div class="with-aside">
    <Plan day={@day}/>
    <aside class="stack">
      <CheckInCard check_in={@day.check_in}/>
      <WaitingOnYou waiters={@day.waiters}/>
      <TimeAwayCard day={@day}/>
    </aside>
  </div>
}

view Plan(day: MyDay) {
  <div class="stack">
    <OfferInbox offers={day.offers} answers={day.answers}/>
    <h2>"Your plan"</h2>
    <PlanForm/>
    if day.open.is_empty() {
      <p class="empty">"Nothing is open. What you add stays here until you tick it off."</p>
    }
    <ul class="items open-items" tabindex="-1">
      for item in day.open key item.card.id {
        <OpenRow item={item} day={day}/>
      }
    </ul>
    if not day.ended.is_empty() {
      <h2>"Off your list"</h2>
      <ul class="items ended-items">
        for item in day.ended { <EndedRow item={item} today={day.date}/> }
      </ul>
    }
  </div>
}

view WaitingOnYou(waiters: [Waiter]) {
  <div class="card" id="waiting-on-you">
    if waiters.is_empty() {
      <h2>"Nobody is waiting on you"</h2>
      <p class="muted">
        "Whoever needs one of your items, directly or down a chain, shows up here."
      </p>
    } else {
      <h2>"{waiters.size.with_noun("colleague is", "colleagues are")} waiting on you"</h2>
      <WaiterList waiters={waiters}/>
    }
  </div>
}

view PlanForm() {
  <form
    class="row"
    on.submit={
      _ = await Server.items.plan(form)
      form.reset()
    }
  >
    <div>
      <input
        name="title"
        aria-label="What do you plan to do?"
        placeholder="What do you plan to do?"
        autocomplete="off"
        required
      />
    </div>
    <button>"Add"</button>
  </form>
}

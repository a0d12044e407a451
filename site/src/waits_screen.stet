// The lead's view of who is waiting for whom.
import ../../src/overview { Overview, StaleAfter }
import ./circle_list { CircleList }
import ./item_table { ItemTable }
import ./layout { Shell }

view WaitsScreen() at "/waits" in Shell {
  live team = await Server.overview.get()

  <title>"Waits"</title>
  <header>
    <hgroup><h1>"Waits"</h1><p>"Where the team's work is stuck, and on what"</p></hgroup>
    <StaleSetting days={@team.stale_after}/>
  </header>
  <Totals team={@team}/>
  if not @team.circles.is_empty() { <CircleList circles={@team.circles}/> }
  <section><h2>"Every open item"</h2><ItemTable items={@team.items}/></section>
}

view Totals(team: Overview) {
  live waiting = team.items.filter(item => not item.needs.is_empty())

  <dl class="stats">
    <div><dt>"Open items"</dt><dd>"{team.items.size}"</dd></div>
    <div>
      <dt>"People waiting"</dt>
      <dd>"{Set.of(@waiting.map(item => copy item.card.owner_id)).size}"</dd>
    </div>
    <div><dt>"Stale items"</dt><dd>"{team.items.count(item => item.card.is_stale)}"</dd></div>
    <div>
      <dt>"Items in a deadlock"</dt><dd>"{team.items.count(item => item.is_deadlocked)}"</dd>
    </div>
  </dl>
}

view StaleSetting(days: StaleAfter) {
  <label class="inline">
    "Items go stale after"
    <select value={days} on.change={await Server.overview.set_stale_after(value)}>
      for choice in 1..=30 {
        <option value="{choice}">{choice.with_noun("working day", "working days")}</option>
      }
    </select>
  </label>
}

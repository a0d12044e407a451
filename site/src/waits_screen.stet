// The lead's view of who is waiting for whom.
import ../../src/overview { Overview, StaleAfter }
import ./circle_list { CircleList }
import ./diagram { Diagram }
import ./item_sheet { ItemSheet }
import ./item_table { ItemTable }
import ./layout { Shell }

view WaitsScreen() at "/waits" in Shell {
  live team = await Server.overview.get()
  var circle_id: Text? = none
  var open_id: Text? = none
  live singled_out = @team.circles.filter(it => it.id == @circle_id).flat_map(it => copy it.arrows)
  live opened = @team.items.first_where(it => it.card.id == @open_id)

  // An item can be reopened, and a circle can form again. Neither should come back as chosen.
  task forget_what_has_gone {
    restart on @team

    if @opened is none { @open_id = none }
    if @singled_out.is_empty() { @circle_id = none }
  }

  <title>"Waits"</title>
  <header>
    <hgroup><h1>"Waits"</h1><p>"Where the team's work is stuck, and on what"</p></hgroup>
    <StaleSetting days={@team.stale_after}/>
  </header>
  <Totals team={@team}/>
  if not @team.circles.is_empty() {
    <CircleList circles={@team.circles} chosen_id={edit @circle_id}/>
  }
  if @team.arrows.is_empty() and not @team.items.any(item => item.card.is_stale) {
    <p class="empty">"Nobody is waiting for anybody. When someone is, it's drawn here."</p>
  } else {
    <Diagram
      items={@team.items}
      arrows={@team.arrows}
      singled_out={@singled_out}
      on.open={@open_id = value}
    />
  }
  if @opened is some(item) {
    <ItemSheet item={item} on.close={@open_id = none}/>
  }
  <section><h2>"Every open item"</h2><ItemTable items={@team.items}/></section>
}

view Totals(team: Overview) {
  live waiting = team.items.filter(item => item.needs.any(it => it.owner_id != item.card.owner_id))

  <dl class="stats">
    <div><dt>"Open items"</dt><dd>"{team.items.size}"</dd></div>
    <div>
      <dt>"People waiting"</dt>
      <dd>"{Set.of(@waiting.map(item => copy item.card.owner_id)).size}"</dd>
    </div>
    <div><dt>"Stale items"</dt><dd>"{team.items.count(item => item.card.is_stale)}"</dd></div>
    <div>
      <dt>"Items in a deadlock"</dt><dd>"{team.items.count(item => item.is_deadlocked)}"</dd>
    </div>
  </dl>
}

view StaleSetting(days: StaleAfter) {
  // A choice shows before it's saved, so that the next key goes on from it.
  live chosen = Server.overview.set_stale_after.pending.last()?.args.days else days

  <label class="inline">
    "Items go stale after"
    <select value={@chosen} on.change={Server.overview.set_stale_after(value)}>
      for choice in 1..=30 {
        <option value="{choice}">{choice.with_noun("working day", "working days")}</option>
      }
    </select>
  </label>
}

// The rows of a member's own list.
import editing { Draft }
import icons { Icon }
import locale
import time { Date }
import widgets/dialog
import widgets/menus
import /share/bidi
import ../../src/items { Outcome }
import ../../src/listing { EndedItem, OpenItem }
import ../../src/today { MyDay }
import ./badges { Facts }
import ./isolated { Isolated }
import ./offering { OfferPicker, OfferStrip }
import ./wait_picker { WaitPicker }
import ./wait_strips { EndingStrip, HandoverStrip, NeedStrip, RewordingStrip }

// Reopening an item doesn't bring its waits back, so this asks before any are cleared.
fn is_sure(item: OpenItem, own: [OpenItem], outcome: Outcome) -> Bool {
  is_awaited = item.held_up > 0 or own.any(other => other.needs.any(it => it.id == item.card.id))
  if not is_awaited and item.needs.is_empty() { return true }
  verb = if outcome is :finished { "Finish" } else { "Drop" }
  detail = if is_awaited {
    "That clears every wait on it, and tells whoever was waiting."
  } else if item.needs.all(needed => needed.owner_id == item.card.owner_id) {
    "It's still waiting for another of your items, and that wait will be cleared."
  } else {
    "It's still waiting for a colleague, and that wait will be cleared."
  }

  await dialog.confirm(
    "{verb} “{bidi.isolate(item.card.title)}”?",
    detail: detail,
    accept: "{verb} it",
  )
}

pub view OpenRow(item: OpenItem, day: MyDay) {
  var is_rewording = false
  var is_picking = false
  var is_offering = false

  fn end(outcome: Outcome) {
    if await is_sure(item, day.open, outcome) { await Server.items.end(item.card.id, outcome) }
  }

  <li class="item" tabindex="-1">
    <button
      class="plain tick"
      aria-label="Finish {item.card.title}"
      on.click={await end(:finished)}
    >
      <Icon name={icons.check}/>
    </button>
    <div class="body">
      if @is_rewording {
        <TitleEditor item={item} on.close={@is_rewording = false}/>
      } else {
        <p class="title"><Isolated text={item.card.title}/></p>
      }
    </div>
    <button
      class="ghost small"
      aria-label="Add a wait to {item.card.title}"
      on.click={@is_picking = true}
    >
      <Icon name={icons.hourglass}/><span class="wide-only">"Add a wait"</span>
    </button>
    <menus.Menu aria-label="More for {item.card.title}" class="ghost icon small">
      view label() { <Icon name={icons.ellipsis}/> }
      <menus.MenuItem on.click={@is_rewording = true}>"Reword"</menus.MenuItem>
      <menus.MenuItem on.click={@is_offering = true}>"Offer to a colleague"</menus.MenuItem>
      <menus.MenuItem on.click={await end(:dropped)}>"Drop"</menus.MenuItem>
    </menus.Menu>
    <div class="details">
      <Facts item={item}/>
      <OfferStrip item={item.card}/>
      for needed in item.needs {
        <NeedStrip item={item.card} needed={needed}/>
        for rewording in day.rewordings
            if rewording.item_id == item.card.id and rewording.needed_id == needed.id {
          <RewordingStrip item={item.card} needed={needed} was={rewording.was}/>
        }
      }
      for handover in day.handovers
          if handover.item_id == item.card.id
          key (handover.needed_id, handover.number) {
        <HandoverStrip item={item.card} news={handover}/>
      }
      for ending in day.news if ending.item_id == item.card.id { <EndingStrip news={ending}/> }
    </div>
    if @is_picking { <WaitPicker item={item} on.close={@is_picking = false}/> }
    if @is_offering {
      <OfferPicker item={item.card} on.close={@is_offering = false}/>
    }
  </li>
}

view TitleEditor(item: OpenItem, on.close) {
  var draft = Draft.of(item.card.title)

  <form
    class="row"
    edits={edit @draft}
    key={item.card.id}
    on.submit={
      await Server.items.reword(item.card.id, form)
      on.close()
    }
  >
    <div><input aria-label="Wording" value={edit @draft} required autofocus/></div>
    <button>"Save"</button>
    <button type="button" class="ghost" on.click={on.close()}>"Cancel"</button>
  </form>
}

pub view EndedRow(item: EndedItem, today: Date) {
  <li class="item {item.outcome.name}" tabindex="-1">
    <span class="tick">
      <Icon name={if item.outcome is :finished { icons.check } else { icons.x }}/>
    </span>
    <div class="body">
      <p class="title"><Isolated text={item.title}/></p>
      <small class="muted">
        day = locale.relative_date(item.date, today)
        if item.is_by_disabling {
          "Dropped because your account was disabled {day}"
        } else {
          "You {item.outcome.name} it {day}"
        }
      </small>
    </div>
    <button
      class="ghost small"
      aria-label="Reopen {item.title}"
      on.click={await Server.items.reopen(item.id)}
    >
      "Reopen"
    </button>
  </li>
}

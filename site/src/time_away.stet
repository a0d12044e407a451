// Setting your own time away, and offering what would hold colleagues up meanwhile.
import icons { Icon }
import ../../src/away { Period }
import ../../src/listing { OpenItem }
import ../../src/today { MyDay }
import ./badges
import ./isolated { Isolated }
import ./layout { Field }
import ./offering { OfferButton }

// Each button here removes itself, so it hands the focus to one of these.
const open_button_id = "set-time-away"
const first_day_id = "first-day-away"

pub view TimeAwayCard(day: MyDay) {
  var is_editing = false

  fn open() {
    @is_editing = true
    Window.focus(first_day_id)
  }

  fn close() {
    @is_editing = false
    Window.focus(open_button_id)
  }

  <div class="card stack own-time-away">
    <h2>
      if day.time_away is some(period) { {badges.period_text(period)} } else { "Going away?" }
    </h2>
    if @is_editing {
      <PeriodForm period={day.time_away} on.close={close()}/>
    } else if day.time_away is none {
      <div class="row">
        <button id={open_button_id} on.click={open()}>
          <Icon name={icons.plane}/>"Set time away"
        </button>
      </div>
    } else {
      <div class="row">
        <button id={open_button_id} on.click={open()}>"Change dates"</button>
        <button
          class="ghost"
          on.click={
            await Server.away.clear()
            close()
          }
        >
          "Clear time away"
        </button>
      </div>
      <ReadyToOffer items={day.open.filter(item => item.held_up > 0)}/>
    }
  </div>
}

view ReadyToOffer(items: [OpenItem]) {
  <p class="muted">
    if items.is_empty() {
      "None of your items holds anyone up."
    } else {
      "These hold colleagues up, so you may want to offer them to someone."
    }
  </p>
  <ul class="lines ready-to-offer">
    for item in items key item.card.id {
      <li>
        <div>
          <p class="title"><Isolated text={item.card.title}/></p>
          <small class="muted">
            "Holds up {item.held_up.with_noun("colleague", "colleagues")}"
            if item.card.offer is some(offer) { ", offered to " <Isolated text={offer.to}/> }
          </small>
        </div>
        <OfferButton item={item.card}/>
      </li>
    }
  </ul>
}

view PeriodForm(period: Period?, on.close) {
  // allow(unchecked-edit): It's one choice, which only its owner makes, so the latest should win.
  <form
    on.submit={
      await Server.away.set(form)
      on.close()
    }
  >
    <Field
      id={first_day_id}
      label="First day"
      name="first"
      type="date"
      value={period?.first}
      required
    />
    <Field label="Last day" name="last" type="date" value={period?.last} required/>
    <div class="row">
      <button>"Save time away"</button>
      <button type="button" class="ghost" on.click={on.close()}>"Cancel"</button>
    </div>
  </form>
}

// Setting your own time away.
import icons { Icon }
import ../../src/away { Period }
import ../../src/today { MyDay }
import ./badges
import ./layout { Field }

// Each button here removes itself, so it hands the focus to one of these.
const open_button_id = "set-time-away"
const first_day_id = "first-day-away"

pub view TimeAwayCard(day: MyDay) {
  var is_editing = false

  fn open() {
    @is_editing = true
    Window.focus(first_day_id)
  }

  fn close() {
    @is_editing = false
    Window.focus(open_button_id)
  }

  <div class="card stack own-time-away">
    <h2>
      if day.time_away is some(period) { {badges.period_text(period)} } else { "Going away?" }
    </h2>
    if @is_editing {
      <PeriodForm period={day.time_away} on.close={close()}/>
    } else if day.time_away is none {
      <div class="row">
        <button id={open_button_id} on.click={open()}>
          <Icon name={icons.plane}/>"Set time away"
        </button>
      </div>
    } else {
      <div class="row">
        <button id={open_button_id} on.click={open()}>"Change dates"</button>
        <button
          class="ghost"
          on.click={
            await Server.away.clear()
            close()
          }
        >
          "Clear time away"
        </button>
      </div>
    }
  </div>
}

view PeriodForm(period: Period?, on.close) {
  // allow(unchecked-edit): It's one choice, which only its owner makes, so the latest should win.
  <form
    on.submit={
      await Server.away.set(form)
      on.close()
    }
  >
    <Field id={first_day_id} label="First day" name="first" type="date" value={period?.first} required/>
    <Field label="Last day" name="last" type="date" value={period?.last} required/>
    <div class="row">
      <button>"Save time away"</button>
      <button type="button" class="ghost" on.click={on.close()}>"Cancel"</button>
    </div>
  </form>
}

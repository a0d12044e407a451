// Everyone's check-in and list, side by side.
import avatar { Avatar }
import icons { Icon }
import locale
import time
import widgets/relative_time { RelativeTime }
import ../../src/listing { OpenItem }
import ../../src/team { Teammate }
import ./badges { Away, Facts, WaitingFor }
import ./check_in { NoteTexts }
import ./clock
import ./isolated { Isolated }
import ./layout { Shell }
import ./offering { OfferButton, OfferStrip }

view TeamScreen() at "/team" in Shell {
  live everyone = await Server.team.everyone()

  <title>"Team"</title>
  <header>
    <hgroup>
      <h1>"Team"</h1>
      <p>
        "{@everyone.count(it => it.has_checked_in)} of {@everyone.count(it => it.is_counted)} checked in today, each by their own clock"
      </p>
    </hgroup>
  </header>
  <div class="cards">
    for teammate in @everyone { <TeammateCard teammate={teammate} now={clock.now}/> }
  </div>
}

view TeammateCard(teammate: Teammate, now: Moment) {
  <article class="card stack teammate" aria-label={teammate.name}>
    <div class="who">
      <Avatar name={teammate.name}/>
      <div>
        <h2><Isolated text={teammate.name}/></h2>
        <small class="muted clock">{local_time(teammate.zone, now)}</small>
      </div>
      if teammate.has_checked_in {
        <span class="status success">"Checked in"</span>
      } else if not teammate.is_away {
        <span class="status">
          if is_off_hours(teammate.zone, now) { "Off hours" } else { "Not yet" }
        </span>
      }
    </div>
    if teammate.time_away is some(period) {
      <p class="facts time-away">
        if teammate.is_away {
          <Away through={period.last}/>
        } else {
          <span class="badge">{badges.period_text(period)}</span>
        }
      </p>
    }
    if teammate.check_in is some(posted) {
      <div class="said">
        <NoteTexts posted={posted}/>
        <small class="muted">
          "Last checked in " <RelativeTime at={posted.at} is_past={true}/>
        </small>
      </div>
    }
    <ul class="lines">
      for item in teammate.open key item.card.id {
        <OpenLine item={item} may_offer={teammate.may_offer_for}/>
      }
      for item in teammate.finished {
        <li class="finished">
          <Icon name={icons.check}/>
          <p class="title">
            <span class="sr-only">"Finished: "</span><Isolated text={item.title}/>
          </p>
        </li>
      }
    </ul>
    if teammate.open.is_empty() { <p class="muted">"Nothing is open."</p> }
  </article>
}

view OpenLine(item: OpenItem, may_offer: Bool) {
  <li>
    <Icon name={icons.circle}/>
    <div>
      <p class="title"><Isolated text={item.card.title}/></p>
      <Facts item={item}/>
      <OfferStrip item={item.card}/>
      for needed in item.needs {
        <small class="muted need"><WaitingFor needed={needed}/></small>
      }
    </div>
    if may_offer { <OfferButton item={item.card}/> }
  </li>
}

// Before 7 AM, or at the weekend. Someone who has no zone yet is in UTC, as their days are.
fn is_off_hours(zone_name: Text?, now: Moment) -> Bool {
  offset = locale.utc_offset(now, zone_name else "UTC") else return false
  time.time_of_day(now + offset).hour < 7 or time.date(now + offset).weekday() > 5
}

// Such as "Mon 6:00 PM, Tokyo".
fn local_time(zone_name: Text?, now: Moment) -> Text {
  zone = zone_name else return "No time zone yet"
  place = (zone.cut_last('/').1 else zone).replace("_", " ")
  "{locale.moment_date(now, :short_weekday, zone)} {locale.moment_time(now, :short, zone)}, {place}"
}

// One day's check-ins, with what was planned, handed over, finished and dropped.
import avatar { Avatar }
import icons { Icon }
import locale
import time { Date }
import ../../src/journal { Deed, Entry }
import ./check_in { NoteTexts }
import ./isolated { Isolated }
import ./layout { Shell }

view JournalScreen(edit date: Date? = none) at "/journal" in Shell {
  live day = await Server.journal.day(@date)

  <title>"Journal"</title>
  <header>
    <hgroup><h1>"Journal"</h1><p>{locale.date(@day.date, :full)}</p></hgroup>
    // A reply may be for a half-typed date, so the field doesn't follow those.
    <DayChooser date={@date else @day.date} on.choose={@date = value}/>
  </header>
  if @day.entries.is_empty() {
    <p class="empty">"Nobody has written anything for this day."</p>
  }
  <div class="cards">
    for entry in @day.entries { <EntryCard entry={entry}/> }
  </div>
}

view DayChooser(date: Date, on.choose: Date) {
  <div class="row day-chooser">
    if date.plus_days(-1) is some(before) {
      <a class="button icon" href="/journal?date={before}" aria-label="Previous day">
        <Icon name={icons.chevron_left}/>
      </a>
    }
    <input type="date" aria-label="Day" value={date} on.change={on.choose(value)}/>
    if date.plus_days(1) is some(after) {
      <a class="button icon" href="/journal?date={after}" aria-label="Next day">
        <Icon name={icons.chevron_right}/>
      </a>
    }
  </div>
}

view EntryCard(entry: Entry) {
  <article class="card stack" aria-label={entry.name}>
    <div class="who">
      <Avatar name={entry.name}/>
      <div><h2><Isolated text={entry.name}/></h2></div>
      if entry.check_in is not none { <span class="status success">"Checked in"</span> }
    </div>
    if entry.check_in is some(posted) { <div class="said"><NoteTexts posted={posted}/></div> }
    <ul class="lines deeds">
      for i, deed in entry.deeds key i { <DeedLine deed={deed} owner={entry.name}/> }
    </ul>
  </article>
}

view DeedLine(deed: Deed, owner: Str) {
  <li>
    match deed.outcome {
      none if deed.handover is not none => <span class="badge warning">"Handover"</span>
      none => <span class="badge primary">"Planned"</span>
      some(:finished) => <span class="badge success">"Finished"</span>
      some(:dropped) => <span class="badge">"Dropped"</span>
    }
    <div>
      <p class="title"><Isolated text={deed.title}/></p>
      match deed.handover {
        some(:given(to)) => <small class="muted">"Handed over to " <Isolated text={to}/></small>
        some(:taken(from)) => <small class="muted">
          "Taken over from " <Isolated text={from}/>
        </small>
        none => {}
      }
      if deed.is_by_disabling {
        <small class="muted">
          "Dropped because " <Isolated text={owner}/> "'s account was disabled"
        </small>
      }
    </div>
  </li>
}

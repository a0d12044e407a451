// Writing a check-in, and showing one.
import editing { Draft }
import icons { Icon }
import widgets/relative_time { RelativeTime }
import ../../src/check_ins { Notes, Posted }

// Each button here removes itself, so it hands the focus to one of these.
const edit_button_id = "edit-check-in"
const team_note_id = "note-for-team"

pub view CheckInCard(check_in: Posted?) {
  <div class="card stack check-in">
    if check_in is some(posted) { <OwnCheckIn posted={posted}/> } else { <NewCheckIn/> }
  </div>
}

view NewCheckIn() {
  var draft = Draft<Notes>.blank()

  <h2>"Check in for today"</h2>
  <form
    edits={edit @draft}
    key={1}
    on.submit={
      await Server.check_ins.post(form)
      form.reset()
      Window.focus(edit_button_id)
    }
  >
    <NoteFields notes={edit @draft}/>
    <button class="primary">"Check in"</button>
  </form>
}

view OwnCheckIn(posted: Posted) {
  var is_editing = false

  <div class="row">
    <h2>"You checked in " <RelativeTime at={posted.at} is_past={true}/></h2>
    if not @is_editing {
      <button
        id={edit_button_id}
        class="ghost small end"
        on.click={
          @is_editing = true
          Window.focus(team_note_id)
        }
      >
        "Edit"
      </button>
    }
  </div>
  if @is_editing {
    <CheckInEditor
      posted={posted}
      on.close={
        @is_editing = false
        Window.focus(edit_button_id)
      }
    />
  } else {
    <NoteTexts posted={posted}/>
  }
}

view CheckInEditor(posted: Posted, on.close) {
  var draft = Draft.of(posted.notes)

  <form
    edits={edit @draft}
    key={"{posted.date}"}
    on.submit={
      await Server.check_ins.amend(posted.date, form)
      on.close()
    }
  >
    <NoteFields notes={edit @draft}/>
    <div class="row">
      <button class="primary">"Save"</button>
      <button type="button" class="ghost" on.click={on.close()}>"Cancel"</button>
    </div>
  </form>
}

view NoteFields(edit notes: Draft<Notes>) {
  <label>
    "For the team"
    <textarea
      id={team_note_id}
      value={edit @notes.for_team}
      placeholder="Anything that your list doesn't say?"
    ></textarea>
  </label>
  <label>
    "Just for your lead"
    <textarea
      class="short"
      value={edit @notes.for_lead}
      placeholder="Only leads and admins can read this."
      data-never-store=""
    ></textarea>
  </label>
}

pub view NoteTexts(posted: Posted) {
  notes = posted.notes

  if not notes.for_team.is_blank() { <p class="note">{notes.for_team}</p> }
  if not notes.for_lead.is_blank() {
    <div class="for-lead">
      <small class="muted"><Icon name={icons.lock}/>"Just for the lead"</small>
      <p class="note">{notes.for_lead}</p>
    </div>
  }
  if posted.edited_at is some(at) {
    <small class="muted edited">"Edited " <RelativeTime at={at} is_past={true}/></small>
  }
}

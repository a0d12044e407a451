// Plays generated changes of role on the server, and on a plain model that lists each note's
// readers by name, with the edit that each of them last saw.
import calls { Edit }
import server/scenarios { TestClient, checkpoint, move_clock }
import ./check_ins { Notes }
import ./helpers { email_of, id_of, is_accepted, mailed_code, restart, signed_in }
import ./journal
import ./main { play, play_without_page }
import ./people
import ./roles { Role }
import ./team
import ./today

// Lee begins as a lead, and Ann as a member. Di has no account.
const names: List<Text> = ["Lee", "Ann", "Di"]

type Who = Int where 0 <= it < 3
type Mood = tired | stuck

// A step that doesn't apply, such as inviting someone who has joined, is skipped.
type Step =
  | write(Who, for_team: Mood, for_lead: Mood?)
  | set_role(Who, Role)
  | invite(Who, Role)
  | accept(Who)
  | disable_and_enable(Who)
  | set_clock_back
  | crash

type Steps = List<Step> where it.size <= 12

data Written { text: Text, readers: List<Text> }

// When a save was sent and answered, in whole milliseconds, as the server keeps its times.
data Span { from: Int, to: Int }

// `seen_by` has those who have since seen the note for the lead change.
data Edits { for_team: Span? = none, seen_by: Map<Text, Span> = Map() }

type Run {
  admin: TestClient,
  clients: Map<Text, TestClient> = Map(),
  codes: Map<Text, Text> = Map(),
  roles: Map<Text, Role> = Map(),
  notes: Map<Text, Written> = Map(),  // by author
  edits: Map<Text, Edits> = Map(),    // by author
}

fn Run.record_role(edit self, name: Str, role: Role) {
  @roles[name] = role
  if role is not :member { return }
  for _, edit note in @notes { note.readers.retain(reader => reader != name) }
  for author, edit edits in @edits {
    if author != name { _ = edits.seen_by.swap_remove(name) }
  }
}

fn Run.note_read_by(self, reader: Str, author: Str) -> Text {
  note = @notes.get(author) else return ""
  if author == reader or note.readers.has(reader) { note.text } else { "" }
}

fn Run.write(edit self, name: Str, notes: Notes) {
  author = @clients.get(name) else return
  move_clock(1m)
  (posted, from) = (author.send(Server.today.mine()).check_in, Clock.now().ms())
  match posted {
    some(was) => _ = author.send(Server.check_ins.amend(was.date, Edit.of(was.notes, notes)))
    none => author.send(Server.check_ins.post(notes))
  }

  span = Span { from, to: Clock.now().ms() }
  read_before = Map.of(@roles.keys(), reader => (copy reader, @note_read_by(reader, name)))
  if @notes.get(name)?.text != notes.for_lead {
    readers = @roles.keys().filter(reader => @roles.get(reader) != Role.member)
    @notes[name] = Written { text: notes.for_lead, readers }
  }

  was = posted else return
  if was.notes.for_team != notes.for_team { @edits[name] = Edits { for_team: span } }
  for reader, text in read_before {
    if @note_read_by(reader, name) != text {
      @edits.get_or_insert(name, Edits {}).seen_by[reader] = span
    }
  }
}

fn Run.apply(edit self, step: Step) {
  match step {
    :write(who, for_team, for_lead) =>
      @write(names[who], Notes { for_team: for_team.name, for_lead: for_lead?.name else "" })
    :set_role(who, role) => {
      was = @roles.get(names[who]) else return
      @admin.send(Server.people.set_role(id_of(@admin, names[who]), role, was))
      @record_role(names[who], role)
    }
    :invite(who, role) if not @clients.has(names[who]) => {
      since = checkpoint()
      reply = @admin.post_call(Server.people.invite(names[who], email_of(names[who]), role))
      is_lower =
        (@roles.get(names[who]), role) is (some(:lead), :member) | (some(:admin), :member | :lead)
      expect reply.status() == (if is_lower { 400 } else { 200 })
      if is_lower { return }
      @codes[names[who]] = mailed_code(names[who], since)
      @record_role(names[who], role)
    }
    :accept(who) => {
      code = @codes.swap_remove(names[who]) else return
      expect is_accepted(code)
      @clients[names[who]] = signed_in(names[who])
    }
    :disable_and_enable(who) if @clients.has(names[who]) => {
      id = id_of(@admin, names[who])
      for is_disabled in [true, false] { @admin.send(Server.people.set_disabled(id, is_disabled)) }
      @clients[names[who]] = signed_in(names[who])
    }
    :set_clock_back => move_clock(-10m)
    :crash => restart()
    else => {}
  }
}

fn Run.check_screens(self) {
  for name, client in @clients {
    on_team = client.send(Server.team.everyone()).map(it => (copy it.name, copy it.check_in))
    entries = client.send(Server.journal.day(none)).entries
    for (author, posted) in on_team + entries.map(it => (copy it.name, copy it.check_in)) {
      if not @notes.has(author) { continue }
      expect posted?.notes.for_lead == @note_read_by(name, author)

      edits = @edits.get(author) else Edits {}
      match edits.seen_by.get(name) else edits.for_team {
        some(span) => expect posted?.edited_at is some(at) and span.from <= at.ms() <= span.to
        none => expect posted?.edited_at is none
      }
    }
  }
}

fn play_steps(steps: [Step]) {
  var run = Run { admin: signed_in("admin") }
  opening: List<Step> = [
    :invite(0, :lead), :accept(0), :invite(1, :member), :accept(1), :write(0, :tired, :tired),
    :write(1, :tired, :tired),
  ]
  for step in opening { run.apply(step) }

  // Everyone ends as a lead, which shows what each of them could ever read.
  closing: List<Step> = [:set_role(0, :lead), :set_role(1, :lead), :invite(2, :lead), :accept(2)]
  for step in steps + closing {
    run.apply(step)
    run.check_screens()
  }
}

// Each reader is also shown the latest edit of what they read.
test "a note is read by just those who have led ever since its text changed" (steps: Steps)
    with scenarios {
  set_time_limit(2m)
  play(() => play_steps(steps))
}

test "the latest edit is the one that was made last, even if the clock has gone back"
    with scenarios {
  play_without_page(() => play_steps([
    :write(1, :stuck, :tired),
    :set_clock_back,
    :write(1, :stuck, :stuck),
    :set_clock_back,
    :write(1, :tired, :stuck),
  ]))
}

test "an invitation that's sent again promotes as any other change does, and never demotes"
    with scenarios {
  (first, second) = (each(Role.member, Role.lead), each(Role.member, Role.lead, Role.admin))
  play_without_page(() => play_steps([
    :invite(2, first),
    :write(1, :tired, :stuck),
    :invite(2, second),
    :invite(2, :lead),
  ]))
}

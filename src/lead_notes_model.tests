// Plays generated changes of role on the server, and on a plain model that lists each note's
// readers by name.
import calls { Edit }
import server/scenarios { TestClient, anonymous, checkpoint, kill, move_clock, start }
import ./account { email_of, mailed_code, signed_in }
import ./check_ins { Notes }
import ./journal
import ./main { play, play_without_page }
import ./people { id_of }
import ./reset
import ./roles { Role }
import ./team
import ./today

// Lee begins as a lead, and Ann as a member. Di has no account.
const names: List<Text> = ["Lee", "Ann", "Di"]

type Who = Int where 0 <= it < 3
type Mood = tired | stuck

// A step that doesn't apply, such as inviting someone who has joined, is skipped.
type Step =
  | write(Who, for_team: Mood, for_lead: Mood?)
  | set_role(Who, Role)
  | invite(Who, Role)
  | accept(Who)
  | disable_and_enable(Who)
  | set_clock_back
  | crash

type Steps = List<Step> where it.size <= 12

data Written { text: Text, readers: List<Text> }

type Run {
  admin: TestClient,
  clients: Map<Text, TestClient> = Map(),
  codes: Map<Text, Text> = Map(),
  roles: Map<Text, Role> = Map(),
  notes: Map<Text, Written> = Map(),  // by author
}

fn Run.record_role(edit self, name: Str, role: Role) {
  @roles[name] = role
  if role is not :member { return }
  for _, edit note in @notes { note.readers.retain(reader => reader != name) }
}

fn Run.write(edit self, name: Str, notes: Notes) {
  author = @clients.get(name) else return
  match author.send(Server.today.mine()).check_in {
    some(was) => _ = author.send(Server.check_ins.amend(was.date, Edit.of(was.notes, notes)))
    none => author.send(Server.check_ins.post(notes))
  }

  if @notes.get(name)?.text == notes.for_lead { return }
  readers = @roles.keys().filter(reader => @roles.get(reader) != Role.member)
  @notes[name] = Written { text: notes.for_lead, readers }
}

fn Run.apply(edit self, step: Step) {
  match step {
    :write(who, for_team, for_lead) =>
      @write(names[who], Notes { for_team: for_team.name, for_lead: for_lead?.name else "" })
    :set_role(who, role) if @roles.has(names[who]) => {
      @admin.send(Server.people.set_role(id_of(@admin, names[who]), role))
      @record_role(names[who], role)
    }
    :invite(who, role) if not @clients.has(names[who]) => {
      since = checkpoint()
      @admin.send(Server.people.invite(names[who], email_of(names[who]), role))
      @codes[names[who]] = mailed_code(names[who], since)
      @record_role(names[who], role)
    }
    :accept(who) => {
      code = @codes.swap_remove(names[who]) else return
      anonymous().send(Server.reset.set_password(code, "a-password"))
      @clients[names[who]] = signed_in(names[who])
    }
    :disable_and_enable(who) if @clients.has(names[who]) => {
      id = id_of(@admin, names[who])
      for is_disabled in [true, false] { @admin.send(Server.people.set_disabled(id, is_disabled)) }
      @clients[names[who]] = signed_in(names[who])
    }
    :set_clock_back => move_clock(-10m)
    :crash => {
      kill()
      start([])
    }
    else => {}
  }
}

fn Run.check_screens(self) {
  for name, client in @clients {
    on_team = client.send(Server.team.everyone()).map(it => (copy it.name, copy it.check_in))
    entries = client.send(Server.journal.day(none)).entries
    for (author, posted) in on_team + entries.map(it => (copy it.name, copy it.check_in)) {
      note = @notes.get(author) else continue
      expect posted?.notes.for_lead
        == (if author == name or note.readers.has(name) { note.text } else { "" })
    }
  }
}

fn play_steps(steps: [Step]) {
  var run = Run { admin: signed_in("admin") }
  opening: List<Step> = [
    :invite(0, :lead), :accept(0), :invite(1, :member), :accept(1), :write(0, :tired, :tired),
    :write(1, :tired, :tired),
  ]
  for step in opening { run.apply(step) }

  // Everyone ends as a lead, which shows what each of them could ever read.
  closing: List<Step> = [:set_role(0, :lead), :set_role(1, :lead), :invite(2, :lead), :accept(2)]
  for step in steps + closing {
    run.apply(step)
    run.check_screens()
  }
}

test "a note is read by just those who have led ever since its text changed" (steps: Steps)
    with scenarios {
  set_time_limit(2m)
  play(() => play_steps(steps))
}

test "an invitation that's sent again changes a role as any other change does" with scenarios {
  (first, second) = (each(Role.member, Role.lead), each(Role.member, Role.lead, Role.admin))
  play_without_page(() => play_steps([
    :invite(2, first),
    :write(1, :tired, :stuck),
    :invite(2, second),
    :invite(2, :lead),
  ]))
}

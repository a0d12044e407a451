// Plays generated steps on the server and on a plain model of NOTES.md. The proofs are about calls
// that return, so this is also what shows that no order of steps leaves a screen that panics.
import calls { Edit }
import server/scenarios { TestClient, move_clock }
import ./away
import ./board_helpers { joined_up }
import ./helpers { joined_with_id, march, planned, restart, signed_in }
import ./items { Outcome, Title }
import ./main { play_without_page }
import ./offers
import ./overview
import ./people
import ./team
import ./today { MyDay }
import ./waits

// Three people begin with two items each, and item n is planned by person n % 3. Ann is a lead.
const names: List<Text> = ["Ann", "Bo", "Cy"]

type Who = Int where 0 <= it < 3
type Which = Int where 0 <= it < 6
type Wording = drafting | building | shipping

// The owner of the first item takes the step, unless it says who does. The admin disables someone,
// or enables them again.
type Step =
  | end(Which, Outcome)
  | reopen(Which)
  | reword(Which, Wording)
  | wait(Which, Which)
  | stop_waiting(Which, Which)
  | dismiss(Which, Which)
  | dismiss_rewording(Which, Which, shown: Wording)
  | offer(Which, to: Who)
  | lead_offers(Which, to: Who)
  | withdraw(Which, by: Who)
  | answer(Which, by: Who, is_accepted: Bool)
  | answer_as_shown(Which, by: Who, is_accepted: Bool, shown: Wording)
  | toggle_away(Who)  // for just that day
  | next_day
  | toggle_disabled(Who)
  | crash

type Steps = List<Step> where it.size <= 16

data ModelOffer { to: Int, by: Int }

type Model {
  ids: List<Text>,
  owners: [Int; 6] = [0, 1, 2, 0, 1, 2],
  offers: Map<Text, ModelOffer> = Map(),
  answers: List<(Int, Int, Bool)> = [],  // who is shown it, who gave it, and whether they accepted
  passings: List<(Text, Text, Int, Int)> = [],  // a wait's two items, who had it and who got it
  is_away: [Bool; 3] = [false; 3],
  day: Int = 1,
  outcomes: Map<Text, Outcome> = Map(),
  waits: List<(Text, Text)> = [],
  notices: List<(Text, Text)> = [],
  wordings: Map<Text, Wording> = Map(),
  known_as: Map<(Text, Text), Wording> = Map(),  // for each wait or notice
  has_left: [Bool; 3] = [false; 3],
}

fn Model.owner(self, id: Text) -> Int { @owners[@ids.find(id) else panic("it's one of the six")] }
fn Model.is_open(self, id: Str) -> Bool { not @outcomes.has(id) }
fn Model.wording(self, id: Str) -> Wording { @wordings.get(id) else :drafting }

// This is blank if the waiter knows the present wording.
fn Model.earlier_wording(self, key: (Text, Text)) -> Text {
  known = @known_as.get(key) else panic("it's been waited for")
  if known == @wording(key.1) { "" } else { known.name }
}

fn Model.open_ids(self, who: Int) -> List<Text> {
  @ids.filter(id => @owner(id) == who and @is_open(id))
}

fn Model.allows(self, step: Step) -> Bool {
  match step {
    :end(n, _) | :reword(n, _) => not @has_left[@owners[n]] and @is_open(@ids[n])
    :wait(n, needed) => not @has_left[@owners[n]]
      and @owners[n] != @owners[needed]
      and @is_open(@ids[n])
      and @is_open(@ids[needed])
    :reopen(n) | :stop_waiting(n, _) | :dismiss(n, _) | :dismiss_rewording(n, _, _) =>
      not @has_left[@owners[n]]
    :offer(n, to) => @is_open(@ids[n]) and not @has_left[to] and to != @owners[n]
    :lead_offers(n, to) =>
      @allows(:offer(n, to)) and not @has_left[0] and (@owners[n] == 0 or @is_away[@owners[n]])
    :withdraw(n, by) => not @has_left[by]
      and @offers.get(@ids[n]) is some(offer)
      and (by == offer.by or by == @owners[n])
    :answer(n, by, _) => @offers.get(@ids[n])?.to == by
    :answer_as_shown(n, by, _, shown) =>
      @offers.get(@ids[n])?.to == by and shown == @wording(@ids[n])
    :toggle_away(who) => not @has_left[who]
    :toggle_disabled(_) | :next_day | :crash => true
  }
}

fn Model.end(edit self, id: Text, outcome: Outcome) {
  @outcomes[id] = outcome
  _ = @offers.swap_remove(id)
  @notices.append(@waits.filter(wait => wait.1 == id))
  @waits.retain(wait => wait.0 != id and wait.1 != id)
}

fn Model.come_back(edit self, who: Int) {
  @is_away[who] = false
  own = @open_ids(who)
  @offers.retain((id, offer) => offer.by == who or not own.has(id))
}

fn Model.answer(edit self, n: Which, is_accepted: Bool) {
  (id, from) = (copy @ids[n], @owners[n])
  offer = @offers.swap_remove(id) else panic("it was allowed")
  for reader in Set.of([from, offer.by]) { @answers.push((reader, offer.to, is_accepted)) }

  if not is_accepted { return }
  @owners[n] = offer.to
  told = @waits.filter(wait => wait.1 == id and @owner(wait.0) != offer.to)
  for wait in told { @passings.push((wait.0, id, from, offer.to)) }
}

fn Model.apply(edit self, step: Step) {
  ids = copy @ids
  match step {
    :end(n, outcome) => @end(ids[n], outcome)
    :reopen(n) => _ = @outcomes.swap_remove(ids[n])
    :reword(n, wording) => @wordings[ids[n]] = wording
    :wait(n, needed) => {
      if not @waits.has((ids[n], ids[needed])) {
        @waits.push((ids[n], ids[needed]))
        @known_as[(ids[n], ids[needed])] = @wording(ids[needed])
      }

      @notices.retain(notice => notice != (ids[n], ids[needed]))
    }
    :stop_waiting(n, needed) => @waits.retain(wait => wait != (ids[n], ids[needed]))
    :dismiss(n, needed) => @notices.retain(notice => notice != (ids[n], ids[needed]))
    :dismiss_rewording(n, needed, shown) => {
      if @waits.has((ids[n], ids[needed])) { @known_as[(ids[n], ids[needed])] = shown }
    }
    :offer(n, to) => @offers[ids[n]] = ModelOffer { to, by: @owners[n] }
    :lead_offers(n, to) => @offers[ids[n]] = ModelOffer { to, by: 0 }
    :withdraw(n, _) => _ = @offers.swap_remove(ids[n])
    :answer(n, _, is_accepted) | :answer_as_shown(n, _, is_accepted, _) => @answer(n, is_accepted)
    :toggle_away(who) => if @is_away[who] { @come_back(who) } else { @is_away[who] = true }
    :next_day => {
      @day += 1
      for who in 0..3 { @come_back(who) }
    }
    :toggle_disabled(who) => {
      @has_left[who] = not @has_left[who]
      @offers.retain((_, offer) => offer.to != who)
      for id in @open_ids(who) { @end(id, :dropped) }
    }
    :crash => {}
  }
}

type Team { admin: TestClient, members: List<(TestClient, Text)>, ids: List<Text> }

fn Team.owner(self, n: Which, model: Model) -> read TestClient { @members[model.owners[n]].0 }

// Returns the reply's status.
fn Team.apply(edit self, step: Step, model: Model) -> Int {
  reply = match step {
    :end(n, outcome) => @owner(n, model).post_call(Server.items.end(@ids[n], outcome))
    :reopen(n) => @owner(n, model).post_call(Server.items.reopen(@ids[n]))
    :reword(n, wording) => {
      change = Edit<Title>.of(model.wording(@ids[n]).name, wording.name)
      @owner(n, model).post_call(Server.items.reword(@ids[n], change))
    }
    :wait(n, needed) => @owner(n, model).post_call(Server.waits.add(@ids[n], @ids[needed]))
    :stop_waiting(n, needed) =>
      @owner(n, model).post_call(Server.waits.remove(@ids[n], @ids[needed]))
    :dismiss(n, needed) =>
      @owner(n, model).post_call(Server.waits.dismiss_notice(@ids[n], @ids[needed]))
    :dismiss_rewording(n, needed, shown) =>
      @owner(n, model).post_call(Server.waits.dismiss_rewording(@ids[n], @ids[needed], shown.name))
    :offer(n, to) => @owner(n, model).post_call(Server.offers.make(@ids[n], @members[to].1))
    :lead_offers(n, to) => @members[0].0.post_call(Server.offers.make(@ids[n], @members[to].1))
    :withdraw(n, by) => {
      to = model.offers.get(@ids[n])?.to else 0
      @members[by].0.post_call(Server.offers.withdraw(@ids[n], @members[to].1))
    }
    :answer(n, by, is_accepted) =>
      return @apply(:answer_as_shown(n, by, is_accepted, model.wording(@ids[n])), model)
    :answer_as_shown(n, by, true, shown) =>
      @members[by].0.post_call(Server.offers.accept(@ids[n], shown.name))
    :answer_as_shown(n, by, false, shown) =>
      @members[by].0.post_call(Server.offers.decline(@ids[n], shown.name))
    :toggle_away(who) if model.is_away[who] => @members[who].0.post_call(Server.away.clear())
    :toggle_away(who) =>
      @members[who].0.post_call(Server.away.set(march(model.day), march(model.day)))
    :next_day => {
      move_clock(24h)
      return 200
    }
    :toggle_disabled(who) => {
      toggled =
        @admin.post_call(Server.people.set_disabled(@members[who].1, not model.has_left[who]))
      if model.has_left[who] { @members[who].0 = signed_in(names[who]) }
      toggled
    }
    :crash => {
      restart()
      return 200
    }
  }

  reply.status()
}

fn check_day(member: TestClient, who: Int, model: Model) {
  (day, own) = (member.send(Server.today.mine()), model.open_ids(who))
  expect day.open.map(item => copy item.card.id).sorted() == own.sorted()

  chains = joined_up(model.waits).filter(((from, to)) => own.has(to) and not own.has(from))
  held_up = names.filter(name => chains.any(chain => names[model.owner(chain.0)] == name))
  expect day.waiters.map(waiter => copy waiter.name).sorted() == held_up
  expect day.news.map(news => (copy news.item_id, copy news.needed_id)).sorted()
    == model.notices.filter(notice => own.has(notice.0)).sorted()
  expect day.news.all(news => news.ending?.outcome == model.outcomes.get(news.needed_id))
  for news in day.news {
    expect (news.was else "") == model.earlier_wording((news.item_id, news.needed_id))
  }

  reworded = model.waits.filter(wait => own.has(wait.0) and model.earlier_wording(wait) != "")
  expect day.rewordings.map(it => "{it.item_id} {it.needed_id} {it.was}").sorted()
    == reworded.map(wait => "{wait.0} {wait.1} {model.earlier_wording(wait)}").sorted()
  check_handovers(day, who, model)
}

fn check_handovers(day: MyDay, who: Int, model: Model) {
  for item in day.open {
    offer = model.offers.get(item.card.id)
    expect item.card.offer.map(it => "{it.by} {it.to}")
      == offer.map(it => "{names[it.by]} {names[it.to]}")
    expect (item.card.away_through is not none) == model.is_away[who]
    expect item.card.age == model.day - 1
  }

  expect day.offers.map(it => copy it.item.card.id).sorted()
    == model.ids.filter(id => model.offers.get(id)?.to == who).sorted()
  expect day.answers.map(it => "{it.colleague} {it.is_accepted}")
    == model.answers.filter(it => it.0 == who).map(it => "{names[it.1]} {it.2}")
  passings = model.passings.filter(it => model.open_ids(who).has(it.0))
  expect day.handovers.map(it => "{it.item_id} {it.needed_id} {it.from} {it.to}").sorted()
    == passings.map(it => "{it.0} {it.1} {names[it.2]} {names[it.3]}").sorted()
}

fn Team.check_screens(self, model: Model) {
  for who, (member, _) in @members {
    if not model.has_left[who] { check_day(member, who, model) }
  }

  drawn = @admin.send(Server.overview.get()).arrows
  expect drawn.map(arrow => (copy arrow.waiting_id, copy arrow.needed_id)).sorted()
    == model.waits.sorted()
  expect @admin.send(Server.team.everyone()).sum(teammate => teammate.open.size)
    == model.ids.count(id => model.is_open(id))
}

fn play_steps(steps: [Step]) {
  members = names.map(name => joined_with_id(name, if name == "Ann" { :lead } else { :member }))
  ids = List.filled_by(6, n => planned(members[n % 3].0, "drafting"))
  var real = Team { admin: signed_in("admin"), members, ids }, model = Model { ids }

  // The items begin in one long chain, so that most steps touch a wait.
  chain: List<Step> = [:wait(1, 0), :wait(2, 1), :wait(3, 2), :wait(4, 3), :wait(5, 4)]
  for i, step in chain + steps {
    status = real.apply(step, model)
    expect (status == 200) == model.allows(step) and status < 500
    if status == 200 { model.apply(step) }
    if i >= chain.size { real.check_screens(model) }
  }
}

test "the server agrees with a plain model" (steps: Steps) with scenarios {
  set_time_limit(2m)
  play_without_page(() => play_steps(steps))
}

test "the server agrees with the model when someone in a deadlock leaves and returns"
    with scenarios {
  play_without_page(() => play_steps([
    :wait(0, 5), :toggle_disabled(0), :wait(1, 0), :reopen(0), :crash, :toggle_disabled(0),
    :reopen(0), :wait(1, 0), :end(0, :finished), :dismiss(1, 0),
  ]))
}

test "the server agrees with the model once every item has been reworded" (steps: Steps)
    with scenarios {
  set_time_limit(2m)
  play_without_page(() => play_steps(List.filled_by(6, n => Step.reword(n, :building)) + steps))
}

test "the server agrees with the model when rewordings are dismissed, repeated and overtaken"
    with scenarios {
  play_without_page(() => play_steps([
    :wait(4, 0), :reword(0, :building), :wait(1, 0), :dismiss(1, 0), :crash,
    :dismiss_rewording(1, 0, :building), :reword(0, :drafting), :stop_waiting(1, 0), :wait(1, 0),
    :reword(0, :shipping), :toggle_disabled(0), :dismiss_rewording(1, 0, :shipping),
  ]))
}

test "the server agrees with the model once items are on offer and have changed hands" (
  steps: Steps,
) with scenarios {
  set_time_limit(2m)
  opening: List<Step> = [
    :offer(0, 1), :answer(0, 1, true), :toggle_away(1), :lead_offers(1, 2), :offer(2, 0),
    :offer(3, 2), :lead_offers(4, 0),
  ]
  play_without_page(() => play_steps(opening + steps))
}

test "the server agrees with the model when an item goes round, and a lead's offers lapse"
    with scenarios {
  play_without_page(() => play_steps([
    :reword(0, :building), :offer(0, 2), :answer(0, 2, true), :next_day, :toggle_away(2),
    :lead_offers(0, 1), :lead_offers(2, 0), :lead_offers(5, 1), :answer(0, 1, true), :crash,
    :answer(5, 1, false), :next_day, :toggle_away(2), :answer(2, 0, true), :offer(0, 0),
    :answer(0, 0, true), :offer(1, 2), :answer(1, 2, true), :toggle_disabled(2),
  ]))
}

test "the server agrees with the model whichever wording is answered" with scenarios {
  (is_accepted, shown) = (each(true, false), each(Wording.all))
  play_without_page(() => play_steps([
    :offer(0, 1),
    :reword(0, :building),
    :answer_as_shown(0, 1, is_accepted, shown),
    :answer(0, 1, false),
  ]))
}

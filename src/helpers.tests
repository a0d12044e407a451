// The steps that scenes share. A scene runs inside `play`, from main.tests.
import calls { Edit }
import test_tabs { BrowserTab }
import time { Date }
import server/scenarios {
  Checkpoint, TestClient, anonymous, as_user, becomes_true, checkpoint, kill, last_as_reply, start,
}
import ./account
import ./check_ins { Notes }
import ./items
import ./offers
import ./people
import ./reset
import ./roles { Role }
import ./state { Note, Title }
import ./team
import ./today
import ./waits

// ## The scene

// A scene starts on the 1st.
pub fn march(day: Int) -> Date { Date.of(2027, 3, day) else panic("March has 31 days") }

// As after a crash.
pub fn restart() {
  kill()
  start([])
}

// ## People

pub fn email_of(name: Str) -> Text { "{name.lower_ascii().replace(" ", ".")}@example.com" }

// The settings in `play` add an admin, who is `signed_in("admin")`.
pub fn signed_in(name: Str) -> TestClient {
  signing_in = Server.account.sign_in(email_of(name), "a-password")
  as_user(name).with_login(anonymous().post_call(signing_in))
}

pub fn sign_in_by_form(tab: BrowserTab, name: Str, password: Str) {
  tab.type("Email", email_of(name))
  tab.type("Password", password)
  tab.click("Sign in")
}

// Returns the code in the newest mail to them, which starts with a link that ends in it.
pub fn mailed_code(name: Str, since: Checkpoint) -> Text {
  to_them: Text = "MAIL {email_of(name)}"
  expect becomes_true(20s, () => not since.outgoing_calls(to_them).is_empty())
  line = copy last_as_reply(since.outgoing_calls(to_them)).body.lines()[0]
  Text(line.cut('#').1 else line)
}

// Sends an invitation, and returns the code in its link.
pub fn invitation_from(sender: TestClient, name: Str, role: Role = :member) -> Text {
  since = checkpoint()
  sender.send(Server.people.invite(name, email_of(name), role))
  mailed_code(name, since)
}

// Tries to accept an invitation, and returns whether its link worked.
pub fn is_accepted(code: Str) -> Bool {
  anonymous().post_call(Server.reset.set_password(code, "a-password")).status() == 200
}

// Returns someone who has accepted the admin's invitation and signed in.
pub fn joined(name: Str, role: Role = :member) -> TestClient {
  expect is_accepted(invitation_from(signed_in("admin"), name, role))
  signed_in(name)
}

pub fn joined_with_id(name: Str, role: Role = :member) -> (TestClient, Text) {
  (joined(name, role), id_of(signed_in("admin"), name))
}

pub fn joined_in(zone: Str, name: Str, role: Role = :member) -> TestClient {
  member = joined(name, role)
  member.send(Server.account.set_zone(zone))
  member
}

pub fn id_of(staff: TestClient, name: Str) -> Text {
  everyone = staff.send(Server.people.list())
  copy (everyone.first_where(it => it.email == email_of(name)) else panic("not listed")).id
}

// ## Items

// Returns the new item's id.
pub fn planned(owner: TestClient, title: Title, needs: [Text] = []) -> Text {
  id = owner.send(Server.items.plan(title))
  for needed_id in needs { owner.send(Server.waits.add(id, needed_id)) }
  id
}

pub fn reword(owner: TestClient, id: Str, from: Title, to: Title) {
  _ = owner.send(Server.items.reword(id, Edit.of(from, to)))
}

// ## Offers

// Every offer that this person can see on Team, such as "Ann's API to Cy".
pub fn offers_seen_by(member: TestClient) -> List<Text> {
  member.send(Server.team.everyone()).flat_map(teammate => teammate.open.filter_map(item => {
    item.card.offer.map(offer => "{teammate.name}'s {item.card.title} to {offer.to}")
  }))
}

pub fn hand_over(owner: TestClient, id: Str, colleague: TestClient) {
  name = colleague.send(Server.account.me()).name
  owner.send(Server.offers.make(id, id_of(signed_in("admin"), name)))
  for offer in colleague.send(Server.today.mine()).offers {
    colleague.send(Server.offers.accept(id, offer.item.card.title))
  }
}

// ## Check-ins

pub fn check_in(member: TestClient, for_team: Note, for_lead: Note = "") {
  member.send(Server.check_ins.post(Notes { for_team, for_lead }))
}

pub fn edit_check_in(author: TestClient, for_team: Note, for_lead: Note = "") {
  posted = author.send(Server.today.mine()).check_in else panic("they've checked in")
  change = Edit.of(posted.notes, Notes { for_team, for_lead })
  _ = author.send(Server.check_ins.amend(posted.date, change))
}

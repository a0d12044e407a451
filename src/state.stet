// What the server saves, and the rules that it follows. Rows are held in memory, and each change is
// synced to a log on disk before the reply is sent.
import time { Date }
import server/members
import server/saved_state
import server/store
import ./calendar
import ./roles { Role }

// A form shows the message that follows each `where`.
pub type UserName = Text
  where not it.is_blank() and it.char_count() <= 100, "Enter a name of up to 100 characters."

pub type Title = Text
  where not it.is_blank() and it.char_count() <= 200,
    "Say what you plan to do, in up to 200 characters."

// `zone` is a name such as Europe/Berlin, and is none until they first open the page.
pub data Person { name: UserName, zone: Text? = none }

pub type Outcome = finished | dropped
pub data Ending { outcome: Outcome, date: Date }

// Something that one person plans to do. It's open until it has an ending. Its dates are by its
// owner's calendar.
pub data Item { owner_id: Text, title: Title, planned_on: Date, ending: Ending? = none }

pub data ItemIndexes { open_for: store.Index<Text>, ended_on: store.Index<Date> }

pub ItemIndexes is store.Indexes<Text, Item> {
  fn add_keys(edit self, _id: Text, item: Item) {
    match item.ending {
      none => @open_for.add(item.owner_id)
      some(ending) => @ended_on.add(ending.date)
    }
  }
}

pub type State {
  pub people: store.Table<Text, Person> = store.Table(),                            // by account id
  pub items: store.Table<Text, Item, store.InMemory, ItemIndexes> = store.Table(),  // by id
}

pub State is store.Tables

// The date where this person is.
pub fn State.today_for(self, person_id: Str, now: Moment) -> Date {
  calendar.today(@people.get(person_id)?.zone, now)
}

pub const database = saved_state.Database<State>.new()

// Users sign in with an email address that they've shown is theirs. Their session is in a cookie.
pub const store_options: saved_state.Options = saved_state.Options {
  members: members.Options {
    token_transport: :cookie,
    names: :confirmed_emails,
    // So that an admin who leaves can be removed by another. Any admin can then demote or disable
    // the rest, so say that in your README.
    top_role: Role.admin.rank(),
  },
}

pub State is saved_state.Stored {
  keeps_members = true
  keeps_jobs = true
  staff_role = Role.lead.rank()  // The lowest rank for an export that takes `Staff`.

  // This runs after every change, whichever mutation, job or sign-up made it. If a rule is broken,
  // nothing is saved. To add a rule, copy one of these, and test it in state.tests.
  fn rules(before: State, after: State, edit tx: saved_state.Tx) {
    // A new table won't compile until it's listed here. Give it a rule, or write `name: _`.
    State { people, items } = after

    only_own_details = people.all_changes(before.people, (id, _, _) => id == tx.user_id)
    tx.guard_rule(
      "only a lead can change someone else's details",
      only_own_details or tx.role >= Role.lead.rank(),
    )

    only_own_items = items.all_old_rows(before.items, item => item.owner_id == tx.user_id)
      and items.all_new_values(before.items, item => item.owner_id, id => id == tx.user_id)
    kept_own_items = tx.keeps_rule("only its owner can plan or change an item", only_own_items)
    proved require kept_own_items

    only_owner_finishes = items.all_new_values(
      before.items,
      item => (item.ending?.outcome, item.owner_id),
      ((outcome, owner_id)) => outcome != :finished or owner_id == tx.user_id,
    )
    kept_finishing = tx.keeps_rule("only its owner can finish an item", only_owner_finishes)
    proved require kept_finishing

    items_last = items.all_changes(before.items, (_, old_item, new_item) => {
      was = old_item else return true
      new_item is some(item) and item.owner_id == was.owner_id and item.planned_on == was.planned_on
    })

    kept_items =
      tx.keeps_rule("an item is never erased, and keeps its owner and its age", items_last)
    proved require kept_items
  }
}

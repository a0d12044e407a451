// The store's rules that are true of the rows themselves, and together keep `State.is_valid`.
import server/saved_state { Checks }
import ../state { State }
import ./terms { are_open }

// Returns whether they all hold.
pub fn check(before: State, after: State, edit checks: Checks) -> Bool {
  begin_open = new_waits_join_open_items(before, after)
  kept_begin_open = checks.keeps_rule("a new wait joins two open items", begin_open)
  proved require kept_begin_open

  cleared = ended_items_have_no_waits(before, after)
  kept_cleared = checks.keeps_rule("an item that has ended is in no wait", cleared)
  proved require kept_cleared

  owned = open_items_have_owners(before, after)
  kept_owned = checks.keeps_rule("an open item's owner is on the team", owned)
  proved require kept_owned

  none_left = leavers_have_no_open_items(before, after)
  kept_none_left = checks.keeps_rule("nobody leaves the team with an item open", none_left)
  proved require kept_none_left

  checks.have_passed() and begin_open and cleared and owned and none_left
}

fn new_waits_join_open_items(before: State, after: State) -> Bool {
  after.waits.all_changes(
    before.waits,
    (key, old_wait, _) => old_wait is not none or are_open(after, key),
  )
}

fn ended_items_have_no_waits(before: State, after: State) -> Bool {
  waits = after.waits.all().keys()
  after.items.all_changes(before.items, (id, _, _) => {
    after.is_open(id) or waits.all(key => key.0 != id and key.1 != id)
  })
}

fn open_items_have_owners(before: State, after: State) -> Bool {
  after.items.all_new_values(
    before.items,
    item => (item.ending is none, item.owner_id),
    ((is_open, owner_id)) => not is_open or after.is_on_team(owner_id),
  )
}

fn leavers_have_no_open_items(before: State, after: State) -> Bool {
  after.people.all_changes(before.people, (id, _, _) => {
    is_leaving = before.is_on_team(id) and not after.is_on_team(id)
    not (is_leaving and after.owns_open_items(id))
  })
}

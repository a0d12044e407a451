import ../state { HandoverNotice, Offer }
import ./changes {
  broken_rule, day, edited, end_item, example, hand_over, mark_as_left, midnight, on_offer,
  request_by,
}

test "an item only changes hands when a colleague accepts its offer" {
  (user_id, to_id) = (each("ann", "cy", "di"), each("cy", "di"))
  broken =
    broken_rule(on_offer(), request_by(user_id, :lead), current => hand_over(edit current, to_id))
  expect (broken is none) == (user_id == "cy" and to_id == "cy")

  before = example()
  after = edited(before, current => hand_over(edit current, to_id))
  expect not handovers_are_accepted(before, after, user_id, Moment.epoch())
}

test "a leaver's item can't change hands as it's dropped" {
  before = edited(on_offer(), current => current.waits.remove(("bo's", "1")))
  var after = copy before
  mark_as_left(edit after, "ann")
  hand_over(edit after, "cy")
  end_item(edit after, "1", :dropped, is_by_disabling: true)
  expect not handovers_are_accepted(before, after, "cy", Moment.epoch())
}

type Slip =
  | reword
  | renew
  | lose_wait
  | lose_notice
  | keep_offer
  | tell_nobody
  | tell_di
  | no_record
  | wrong_date

test "a handover changes nothing but the owner, uses the offer up, and is recorded and told" {
  broken = broken_rule(on_offer(), request_by("cy", :lead), current => {
    hand_over(edit current, "cy")
    match each(Slip.all) {
      :reword => _ = current.items.update("1", item => { item.title = "Lunch" })
      :renew => _ = current.items.update("1", item => { item.planned_on.day = 2 })
      :lose_wait => current.waits.remove(("bo's", "1"))
      :lose_notice => current.notices.remove(("bo's", "done"))
      :keep_offer => current.offers.put("1", Offer { to_id: "cy", by_id: "ann" })
      :tell_nobody => current.handover_notices.remove(("bo's", "1", 0))
      :tell_di => current.handover_notices.put(("di's", "1", 0), HandoverNotice {})
      :no_record => current.handovers.remove(("1", 0))
      :wrong_date => _ = current.handovers.update(("1", 0), it => { it.to_date.day = 2 })
    }
  })

  expect broken is not none
}

test "a handover's record is never made up or removed" {
  before = example()
  after = edited(before, current => hand_over(edit current, "cy"))
  var made_up = copy after, removed = copy after
  made_up.items = copy before.items
  removed.handovers.remove(("1", 0))
  expect not handovers_are_recorded(before, made_up, midnight)
  expect not handovers_are_recorded(after, removed, midnight)
}

test "only its reader can remove the notice of a handover" {
  user_id = each("ann", "bo", "cy")
  before = edited(example(), current => hand_over(edit current, "cy"))
  after = edited(before, current => current.handover_notices.remove(("bo's", "1", 0)))
  expect handovers_are_announced(before, after, user_id) == (user_id == "bo")
}

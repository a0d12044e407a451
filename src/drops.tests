// What the screens say of an item that was dropped because its owner's account was disabled.
import test_tabs { css }
import server/scenarios { wait }
import ./account { joined, signed_in }
import ./items { planned }
import ./main { play }
import ./people { invited }

with scenarios, test_tabs

test "a drop is put down to the disabling, until its owner drops the item herself" {
  play(() => {
    ((ann, ann_id), bo, lee) = (invited("Ann"), joined("Bo"), joined("Lee", :lead))
    _ = planned(bo, "Screens", [planned(ann, "API")])
    for is_disabled in [true, false] { lee.send(Server.people.set_disabled(ann_id, is_disabled)) }

    wait(5m + 5s)
    (bos, journal, anns) =
      (bo.open_tab("/"), lee.open_tab("/journal"), signed_in("Ann").open_tab("/"))
    expect bos.texts(css(".news p"))
      == ["“API” was dropped because Ann's account was disabled 5 minutes ago"]
    expect journal.texts(css(".deeds small")) == ["Dropped because Ann's account was disabled"]
    expect anns.texts(css(".ended-items small"))
      == ["Dropped because your account was disabled today"]

    for button in ["Reopen API", "More for API", "Drop"] { anns.click(button) }
    wait(2m + 5s)
    expect bos.texts(css(".news p")) == ["Ann dropped “API” 2 minutes ago"]
    expect journal.texts(css(".deeds .badge")) == ["Dropped"]
      and journal.count(css(".deeds small")) == 0
    expect anns.texts(css(".ended-items small")) == ["You dropped it today"]
  })
}

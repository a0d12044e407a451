// What the screens say of an item that was dropped because its owner's account was disabled.
import calls { Edit }
import test_tabs { css }
import server/scenarios { wait }
import ./helpers { joined, joined_with_id, planned, signed_in }
import ./items { Outcome }
import ./main { play }
import ./people
import ./waits

with scenarios, test_tabs

test "a drop is put down to the disabling, until its owner drops the item herself" {
  play(() => {
    ((ann, ann_id), bo, lee) = (joined_with_id("Ann"), joined("Bo"), joined("Lee", :lead))
    _ = planned(bo, "Screens", [planned(ann, "API")])
    for is_disabled in [true, false] { lee.send(Server.people.set_disabled(ann_id, is_disabled)) }

    wait(5m + 5s)
    (bos, journal, anns) =
      (bo.open_tab("/"), lee.open_tab("/journal"), signed_in("Ann").open_tab("/"))
    expect bos.texts(css(".ending p"))
      == ["“API” was dropped because Ann's account was disabled 5 minutes ago"]
    expect journal.texts(css(".deeds small")) == ["Dropped because Ann's account was disabled"]
    expect anns.texts(css(".ended-items small"))
      == ["Dropped because your account was disabled today"]

    for button in ["Reopen API", "More for API", "Drop"] { anns.click(button) }
    wait(2m + 5s)
    expect bos.texts(css(".ending p")) == ["Ann dropped “API” 2 minutes ago"]
    expect journal.texts(css(".deeds .badge")) == ["Dropped", "Planned"]
      and journal.count(css(".deeds small")) == 0
    expect anns.texts(css(".ended-items small")) == ["You dropped it today"]
  })
}

// Ann is disabled either way. With no outcome, her item is still open when that happens.
test "whatever tells of an item's end gives its true cause, on a screen or in a refusal" {
  own_outcome: Outcome? = each(none, some(Outcome.dropped), some(Outcome.finished))
  play(() => {
    ((ann, ann_id), lee) = (joined_with_id("Ann"), joined("Lee", :lead))
    api = planned(ann, "API")
    app = planned(lee, "App", [api])
    if own_outcome is some(outcome) { ann.send(Server.items.end(api, outcome)) }

    var said = List<Text>()
    for is_disabled in [true, false] {
      lee.send(Server.people.set_disabled(ann_id, is_disabled))
      said.push(lee.post_call(Server.waits.add(app, api)).body)
      for address in ["/", "/team", "/journal", "/waits"] {
        said.push(lee.open_tab(address).screen())
      }
    }

    returned = signed_in("Ann")
    said.push(returned.open_tab("/").screen())
    said.push(returned.post_call(Server.items.end(api, :finished)).body)
    said.push(returned.post_call(Server.items.reword(api, Edit.of("API", "Docs"))).body)

    telling = said
      .map(text => text.lower_ascii())
      .filter(text => text.contains((own_outcome else :dropped).name))
    expect telling.size >= 9
    expect telling.count(text => text.contains("account was disabled"))
      == (if own_outcome is none { telling.size } else { 0 })
  })
}

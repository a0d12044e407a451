// What a lead can do for someone who is away.
import tasks
import test_tabs { css }
import server/scenarios { move_clock, wait }
import ./account
import ./away
import ./helpers { joined, joined_in, joined_with_id, march, offers_seen_by, planned, signed_in }
import ./items
import ./main { play }
import ./offers
import ./people
import ./roles { Role }
import ./team
import ./today

with scenarios

test "only a lead offers someone else's item, only while they're away, and both are told"
    with test_tabs {
  play(() => {
    (kenji, ann, (bo, bo_id), lee) =
      (joined("Kenji"), joined("Ann"), joined_with_id("Bo"), joined("Lee", :lead))
    api = planned(kenji, "API")
    kenji.send(Server.away.set(march(8), march(12)))
    expect lee.send(Server.offers.make(api, bo_id)) fails e and e.kind is :forbidden
    expect not lee.open_tab("/team").is_visible("Offer API")

    move_clock(24h * 8)
    expect ann.send(Server.offers.make(api, bo_id)) fails e and e.kind is :forbidden
    expect lee.send(Server.items.end(api, :finished)) fails e and e.kind is :forbidden
    expect not ann.open_tab("/team").is_visible("Offer API")

    tab = lee.open_tab("/team")
    tab.click("Offer API")
    expect tab.texts(css(".choice")) == ["Admin", "Ann", "Bo", "Lee"]
    tab.click(css(".choice", showing: "Bo"))
    expect tab.texts(css(".offer p")) == ["Offered to Bo by Lee"]
    bos = bo.open_tab("/")
    expect bos.texts(css(".from")) == ["From Kenji Away through 12 March", "Offered by Lee"]
    bos.click("Accept API")

    tab.visit("/")
    expect tab.has_text(css(".answer"), "Bo accepted Kenji's “API”")
    tab.click("Dismiss Bo's answer about API")
    expect tab.count(css(".answer")) == 0
    expect kenji.open_tab("/").has_text(css(".answer"), "Bo accepted “API”")
  })
}

test "a lead's offer names whom it holds up, and stands if they're demoted or disabled"
    with test_tabs {
  play(() => {
    (ann, bo, (cy, cy_id), (lee, lee_id)) =
      (joined("Ann"), joined("Bo"), joined_with_id("Cy"), joined_with_id("Lee", :lead))
    api = planned(ann, "API")
    _ = planned(bo, "Screens", [api])
    ann.send(Server.away.set(march(1), march(12)))
    bos = bo.open_tab("/")
    expect bos.texts(css(".need .away")) == ["Ann is away through 12 March"]
    bos.visit("/team")
    expect bos.texts(css("article[aria-label=Bo] .away")) == ["Ann is away through 12 March"]
    expect bos.texts(css("article[aria-label=Ann] .away")) == ["Away through 12 March"]

    lee.send(Server.offers.make(api, cy_id))
    tab = cy.open_tab("/")
    expect tab.texts(css(".incoming :is(.facts .badge, .note)")) == ["New today", "Holds up Bo"]

    admin = signed_in("admin")
    if each(false, true) {
      admin.send(Server.people.set_disabled(lee_id, true))
    } else {
      admin.send(Server.people.set_role(lee_id, :member, :lead))
    }

    tab.click("Accept API")
    expect tab.texts(css(".open-items :is(.title, .holds-up)")) == ["API", "Holds up 1 colleague"]
  })
}

test "a lead can offer to themselves, and only they or the owner can withdraw that" {
  play(() => {
    (kenji, (lee, lee_id), admin) =
      (joined("Kenji"), joined_with_id("Lee", :lead), signed_in("admin"))
    api = planned(kenji, "API")
    kenji.send(Server.away.set(march(1), march(12)))
    for withdrawer in [kenji, lee] {
      lee.send(Server.offers.make(api, lee_id))
      expect admin.send(Server.offers.withdraw(api, lee_id)) fails e and e.kind is :forbidden
      withdrawer.send(Server.offers.withdraw(api, lee_id))
    }

    lee.send(Server.offers.make(api, lee_id))
    expect lee.send(Server.today.mine()).open.is_empty()
    lee.send(Server.offers.accept(api, "API"))
    expect lee.send(Server.today.mine()).open.size == 1
  })
}

type Return = on_time | cleared | postponed | moved_east | moved_west | extended

test "a lead's offer ends for good however its owner comes back, and their own offer stands" {
  how = each(Return.all)
  play(() => {
    (kenji, (bo, bo_id), lee) =
      (joined_in("UTC", "Kenji"), joined_with_id("Bo"), joined("Lee", :lead))
    docs = planned(kenji, "Docs")
    kenji.send(Server.away.set(march(1), march(1)))
    lee.send(Server.offers.make(docs, bo_id))
    kenji.send(Server.offers.make(planned(kenji, "Tests"), bo_id))
    match how {
      :on_time => move_clock(15h)
      :cleared => kenji.send(Server.away.clear())
      :postponed => kenji.send(Server.away.set(march(2), march(3)))
      :moved_east => {
        move_clock(7h)
        kenji.send(Server.account.set_zone("Asia/Tokyo"))
      }
      :moved_west => kenji.send(Server.account.set_zone("Pacific/Honolulu"))
      :extended => kenji.send(Server.away.set(march(1), march(5)))
    }

    expected: List<Text> = if how is :extended {
      ["Kenji's Docs to Bo", "Kenji's Tests to Bo"]
    } else {
      ["Kenji's Tests to Bo"]
    }

    expect offers_seen_by(lee) == expected
    if how is not :extended { expect bo.send(Server.offers.accept(docs, "Docs")) fails _ }

    // Each of these makes them away again.
    match how {
      :on_time if each(false, true) => kenji.send(Server.account.set_zone("America/New_York"))
      :on_time | :cleared => kenji.send(Server.away.set(march(1), march(5)))
      :moved_east => kenji.send(Server.account.set_zone("UTC"))
      :postponed | :moved_west | :extended => move_clock(16h)
    }

    expect lee.send(Server.team.everyone()).any(teammate => teammate.is_away)
    expect offers_seen_by(lee) == expected
    expect (bo.post_call(Server.offers.accept(docs, "Docs")).status() == 200) == (how is :extended)
  })
}

// The store turns away a change whose caller's role has changed, so that it's sent again.
test "a lead who holds a request open through their demotion offers nothing" {
  role = each(Role.lead, Role.member)
  play(() => {
    (kenji, (lee, lee_id), admin) =
      (joined("Kenji"), joined_with_id("Lee", :lead), signed_in("admin"))
    api = planned(kenji, "API")
    kenji.send(Server.away.set(march(1), march(12)))
    (reply, _) = tasks.all(
      () => lee.with_slow_body(3s).post_call(Server.offers.make(api, lee_id)),
      () => {
        wait(1s)
        admin.post_call(Server.people.set_role(lee_id, role, :lead))
      },
    )

    expect (reply.status(), offers_seen_by(kenji).size)
      == if role is :lead { (200, 1) } else { (503, 0) }
  })
}

// Whole teams, for tests and screenshots.
import server/scenarios { TestClient, wait }
import ./helpers { check_in, joined, joined_in, planned }
import ./items
import ./waits

// Plays a believable Monday to Friday, and returns the lead and the member who holds up the most.
pub fn example_week() -> (TestClient, TestClient) {
  maya = joined_in("Europe/London", "Maya Okafor", :lead)
  priya = joined_in("Asia/Kolkata", "Priya Nair")
  kenji = joined_in("Asia/Tokyo", "Kenji Sato")
  lena = joined_in("Europe/Berlin", "Lena Vogt")
  tomas = joined_in("America/Sao_Paulo", "Tomas Silva")
  erin = joined_in("America/New_York", "Erin Walsh")

  api = planned(priya, "Ship the refunds API")
  _ = planned(maya, "Get the payment provider's contract signed")
  keys = planned(tomas, "Rotate the staging keys")
  wait(48h)

  designs = planned(lena, "Design the refund screens")
  app = planned(kenji, "Build refunds into the mobile app", [api, designs])
  guide = planned(erin, "Write the help center's guide to refunds", [api, app])
  schema = planned(priya, "Settle the ledger's new schema")
  migration = planned(tomas, "Rehearse the ledger migration", [schema])
  wait(24h)

  priya.send(Server.waits.add(schema, migration))
  _ = planned(priya, "Load test checkout", [keys])
  _ = planned(maya, "Announce refunds to customers", [guide])
  _ = planned(tomas, "Turn on live payouts")
  _ = planned(lena, "Redraw the onboarding emails", [planned(erin, "Draft the onboarding copy")])
  priya.send(Server.items.end(planned(priya, "Fix rounding in yen invoices"), :finished))
  check_in(erin, "Interviewed three customers. All of them asked about refunds.")
  wait(21h)

  kenji.send(Server.items.end(planned(kenji, "Release 4.2 to the app stores"), :finished))
  check_in(kenji, "4.2 is out! I can start on refunds as soon as the API is up.")
  wait(2h)

  tomas.send(Server.items.end(keys, :finished))
  check_in(lena, "Leaving at three today.", "The refund screens keep growing. Can we cut some?")
  wait(1h)

  (maya, priya)
}

// Makes ten boxes, with a deadlock and four other circles, and returns the lead.
pub fn tangled_team() -> TestClient {
  (lee, ann) = (joined("Lee", :lead), joined("Ann"))
  budget = planned(lee, "Budget")
  lee.send(Server.waits.add(budget, planned(ann, "Quote", [budget])))
  bo = joined("Bo")
  (site, api) = (planned(bo, "Site"), planned(bo, "API"))
  for name in ["Cy", "Di", "Ed"] {
    bo.send(Server.waits.add(site, planned(joined(name), "{name}'s part", [api])))
  }

  flo = joined("Flo")
  _ = planned(flo, "Launch", [planned(bo, "Icons", [planned(flo, "Logo")])])
  lee
}

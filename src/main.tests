// These try every route at once. The scenes on each subject are in scenes/.
import server/access_test { Customer }
import server/request_search
import ./scenes/helpers/fleet_api { add_tanker, load, pump }
import ./scenes/helpers/site_api { dipped_site, log_hours, relay, report_grid }
import ./scenes/helpers/timing { start_plus }

with main

// The whole team shares the data, so this is for its roles. It leaves a run underway.
fn set_up_team(name: Str) -> Customer {
  (olu, dee) = (add_account("{name} operator", :operator), add_account("{name} driver", :driver))

  // Each team works far from the others, so that the plan has to use its tanker.
  region = F64(name.bytes[0] - 'a') * 20.0 + 20.0
  (hub, leaf) =
    (dipped_site("{name} hub", region, 50), dipped_site("{name} leaf", region + 0.1, 50))
  _ = relay(leaf, [hub])
  _ = log_hours(hub, -2, -1, 50)
  _ = report_grid([hub, leaf], false, start_plus(-1), start_plus(12))
  tanker = add_tanker(300, region)
  _ = olu.post("/plans", "\{}")
  run_id = dee.get("/runs?tanker_id={tanker}&status=planned").int_at("items.0.id")
  _ = load(run_id, 300)
  _ = pump(run_id, hub, 100)

  Customer {
    people: [olu, dee],
    staff: [admin()],
    staff_only: ["/accounts/*"],
    refused: [
      (
        dee,
        "POST PUT PATCH DELETE /* except /runs/* /sites/:site_id/readings /sites/:site_id/deliveries",
      ),
    ],
  }
}

test "each route keeps to its roles" {
  set_time_limit(5m)
  access_test.run(with_server, set_up_team, [:shared("/*")])
}

test "no sequence of requests breaks a rule or gets a 500" (seed: request_search.Seed) {
  set_time_limit(5m)
  request_search.run(with_server, seed, set_up_team)
}

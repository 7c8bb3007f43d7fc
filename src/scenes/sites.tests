// Adding, changing and listing sites, and the relays between them.
import json
import server/scenarios { anonymous }
import /src/main { admin, with_server }
import ./helpers/drawn { Tower }
import ./helpers/fleet_api { make_plan }
import ./helpers/site_api { add_site, deliver, dip, log_hours, post_site, relay, report_grid }
import ./helpers/timing { start_plus }

with main

// ## Sites

test "a site needs a token, a name of its own and numbers in range" {
  with_server(() => {
    expect post_site("Ridge", client: anonymous()).status() == 401
    expect post_site("Ridge").text_at("name") == "Ridge"
    expect post_site("Ridge").text_at("code") == "name_taken"
    expect post_site("Far", 181.0).text_at("field") == "longitude"
    expect post_site("Dry", tank: 0).status() == 400
  })
}

test "mending a site's rating or tank mends its forecast" {
  with_server(() => {
    (id, _) = (add_site("Ridge"), add_site("Ford"))
    _ = dip(id, 500, start_plus(0))
    mended = admin().patch("/sites/{id}", `{"rated_liters_per_hour":16}`)
    expect mended.text_at("earliest_dry_at") == "{start_plus(25)}"
    expect admin().patch("/sites/{id}", `{"tank_liters":400}`).int_at("most_liters") == 400
    expect admin().patch("/sites/{id}", `{"name":"Ford"}`).text_at("code") == "name_taken"
    expect admin().patch("/sites/{id}", `{"tank_liters":0}`).status() == 400
  })
}

test "sites are listed by their earliest dry time" {
  with_server(() => {
    for (name, liters) in [("Ridge", 300), ("Ford", 100), ("Mill", 200)] {
      _ = dip(add_site(name), liters)
    }

    first = admin().get("/sites?limit=2")
    expect first.text_at("items.0.name") == "Ford" and first.text_at("items.1.name") == "Mill"
    expect admin().get("/sites?after={first.text_at("next")}").text_at("items.0.name") == "Ridge"
  })
}

// ## A site's lists

test "each of a site's lists is paged from the latest back, in whatever order it was sent" {
  (list, field) =
    each(("readings", "at"), ("deliveries", "at"), ("logs", "ended_at"), ("grid", "at"))
  with_server(() => {
    id = add_site("Ridge")
    for hours in [-20, -10, -30] {
      added = match list {
        "readings" => dip(id, 500, start_plus(hours))
        "deliveries" => deliver(id, 100, start_plus(hours))
        "logs" => log_hours(id, hours - 1, hours, 50)
        else => report_grid([id], false, start_plus(hours))
      }

      expect added.status() == 201
    }

    first = admin().get("/sites/{id}/{list}?limit=2")
    expect first.int_at("items.size") == 2
    expect first.text_at("items.0.{field}") == "{start_plus(-10)}"
    expect first.text_at("items.1.{field}") == "{start_plus(-20)}"

    last = admin().get("/sites/{id}/{list}?limit=2&after={first.text_at("next")}")
    expect last.int_at("items.size") == 1 and last.text_at("items.0.{field}") == "{start_plus(-30)}"
    expect json.parse(last.body).at("next").opt_text() is none
    expect admin().get("/sites/{id + 1}/{list}").status() == 404
  })
}

// ## Relays

test "a tower with two ways to a hub is counted once in its importance" {
  with_server(() => {
    (hub, east, west, leaf) =
      (add_site("Hub"), add_site("East"), add_site("West"), add_site("Leaf"))
    for id in [east, west] { _ = relay(id, [hub]) }
    expect relay(leaf, [west, east, west]).status() == 204
    expect admin().get("/sites/{hub}/relays").body
      == `{"relays_through":[],"dependents":[2,3,4],"importance":4}`
    expect admin().get("/sites/{leaf}/relays").body
      == `{"relays_through":[2,3],"dependents":[],"importance":1}`

    expect relay(leaf, [leaf]).status() == 400 and relay(leaf, [99]).status() == 400
    expect relay(99, []).status() == 404 and admin().get("/sites/99/relays").status() == 404
    expect relay(leaf, []).status() == 204
    expect admin().get("/sites/{hub}/relays").int_at("importance") == 3
  })
}

type Uplinks = List<Tower> where it.size <= 3

test "plans and replies count the towers that an outage spreads to" (
  changes: [(Tower, Uplinks); 7],
  on_grid: Tower,
) {
  set_time_limit(2m)
  with_server(() => {
    // A site that's refused uses up an id, so that no id is its site's position.
    ids = List.filled_by(5, tower => {
      id = add_site("Tower {tower}")
      expect post_site("Tower {tower}").status() == 409
      id
    })

    _ = admin().patch("/sites/{ids[on_grid]}", `{"has_grid_power":true}`)
    var uplinks = Map<Int, List<Int>>()
    for (tower, through) in changes {
      uplinks[ids[tower]] = through.filter(other => other != tower).map(other => ids[other])
      expect relay(ids[tower], uplinks[ids[tower]]).status() == 204
    }

    var expected = List<(Int, Int)>()
    for id in ids {
      var dark = Set.of([id])
      for _ in ids {
        for other, through in uplinks {
          if through.any(uplink => dark.has(uplink)) { dark.add(other) }
        }
      }

      shown = admin().get("/sites/{id}/relays")
      expect shown.int_at("importance") == dark.size
      expect shown.json_at("dependents")
        == json.encode(dark.keys().filter(other => other != id).sorted())
      if id != ids[on_grid] { expected.push((id, dark.size)) }
    }

    // No tank has been dipped, and there's no tanker, so the plan lists each site on its generator.
    plan = make_plan()
    listed = List.filled_by(plan.int_at("unreached.size"), at => {
      (plan.int_at("unreached.{at}.site_id"), plan.int_at("unreached.{at}.importance"))
    })

    expect listed.sorted() == expected
  })
}

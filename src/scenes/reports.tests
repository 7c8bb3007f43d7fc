// Readings, deliveries and logs, and what each does to its site's estimate.
import tasks
import server/scenarios { kill, start, wait }
import /src/main { add_account, admin, is_refused, with_server }
import ./helpers/site_api { add_site, burn_rates, deliver, dip, liters_left, log_hours, site }
import ./helpers/timing { start_plus }

with main

// ## Readings

test "a reading resets the estimate, and the difference stays on record" {
  with_server(() => {
    id = add_site("Ridge")
    expect liters_left(id) == (0, 1000)
    _ = dip(id, 500, start_plus(-10))
    expect site(id).text_at("earliest_dry_at") == "{start_plus(40)}"

    stolen = dip(id, 300, start_plus(0))
    expect stolen.int_at("expected_least_liters") == 400
    expect stolen.int_at("expected_most_liters") == 485
    expect stolen.int_at("difference_liters") == -142
    expect site(id).text_at("earliest_dry_at") == "{start_plus(30)}"

    // One that was taken earlier, but is reported later, changes neither.
    expect dip(id, 100, start_plus(-5)).int_at("expected_least_liters") == 450
    expect site(id).text_at("earliest_dry_at") == "{start_plus(30)}"
    expect admin().get("/sites/{id}/readings").json_at("items.0") == stolen.body

    wait(10h)
    expect liters_left(id) == (200, 285)
  })
}

test "a reading that can't be true is refused" {
  with_server(() => {
    id = add_site("Ridge")
    expect dip(id + 1, 5).status() == 404
    expect dip(id, 1001).text_at("field") == "liters" and dip(id, -1).status() == 400
    expect dip(id, 5, start_plus(1)).text_at("field") == "at"
    expect dip(id, 5, Moment.epoch()).text_at("field") == "at"
    expect dip(id, 5, start_plus(0)).status() == 201
    expect dip(id, 6, start_plus(0)).text_at("code") == "time_taken"
  })
}

test "the database won't change or delete a reading" {
  with_server(() => {
    _ = dip(add_site("Ridge"), 500)
    expect not is_refused("update site set name = 'Crest'")
    expect is_refused("update reading set difference_liters = 0")
    expect is_refused("delete from reading")
  })
}

// Whether the database refuses a reading of 500 liters with these figures.
fn refuses_reading(least: Int, most: Int, difference: Int) -> Bool {
  is_refused("""
    insert into reading (site_id, at, liters, expected_least_liters, expected_most_liters,
      difference_liters, reported_by)
    values (1, {start_plus(0)}, 500, {least}, {most}, {difference}, 1)
    """)
}

test "the database won't take a difference that isn't from the middle of the range" {
  with_server(() => {
    _ = add_site("Ridge")
    expect refuses_reading(600, 701, 150) and refuses_reading(600, 701, -151)
    expect refuses_reading(701, 600, -150) and refuses_reading(-100, 100, 500)
    expect not refuses_reading(600, 701, -150)
  })
}

// ## Deliveries

test "a delivery adds to the estimate, unless a later reading has seen it" {
  with_server(() => {
    id = add_site("Ridge")
    _ = dip(id, 100, start_plus(-2))
    expect deliver(id, 400, start_plus(-1)).status() == 201
    expect deliver(id, 50, start_plus(-3)).status() == 201
    expect deliver(id, 50, start_plus(-2)).text_at("code") == "time_taken"
    expect deliver(id, 1001).status() == 400 and deliver(id, 0).status() == 400

    kill()
    start([])
    expect site(id).text_at("earliest_dry_at") == "{start_plus(48)}"
    expect admin().get("/sites/{id}/deliveries").int_at("items.size") == 2
  })
}

test "the database won't delete a delivery" {
  with_server(() => {
    expect deliver(add_site("Ridge"), 100).status() == 201
    expect is_refused("delete from delivery")
  })
}

test "deliveries that are reported at once are all counted" {
  with_server(() => {
    id = add_site("Ridge")
    _ = dip(id, 100, start_plus(-5))
    statuses = tasks.map_index(4, i => deliver(id, 100, start_plus(-i)).status())
    expect statuses == [201, 201, 201, 201]
    expect site(id).text_at("earliest_dry_at") == "{start_plus(45)}"
  })
}

test "a retried delivery is counted once, even if its reply was lost" {
  with_server(() => {
    (id, dee) = (add_site("Ridge"), add_account("dee", :driver).with_header("idempotency-key", "k"))
    _ = dip(id, 100, start_plus(0))
    _ = simulate(only: [:lost_reply], () => dee.post("/sites/{id}/deliveries", `{"liters":100}`))
    expect dee.post("/sites/{id}/deliveries", `{"liters":100}`).int_at("reported_by") == 2
    expect site(id).text_at("earliest_dry_at") == "{start_plus(20)}"
  })
}

test "a forecast over many readings starts from the fiftieth last" {
  with_server(() => {
    id = add_site("Ridge")
    for hours in -51..=-1 { _ = dip(id, 100, start_plus(hours)) }
    _ = deliver(id, 100, start_plus(0))
    expect site(id).text_at("earliest_dry_at") == "{start_plus(19)}"
  })
}

// ## Generator logs

test "logs and readings teach the burn rate, which narrows the dry times" {
  with_server(() => {
    id = add_site("Ridge")
    for (hours, liters) in [(-20, 298), (-10, 198), (0, 99)] {
      _ = dip(id, liters, start_plus(hours))
    }

    expect site(id).int_at("burn_samples") == 0

    entry = log_hours(id, -20, 0, 100).int_at("id")
    learned = site(id)
    expect learned.int_at("burn_samples") == 2
    expect learned.json_at("slowest_liters_per_hour") == "8.91"
    expect learned.json_at("fastest_liters_per_hour") == "11.00"
    expect learned.text_at("earliest_dry_at") == "{start_plus(9)}"
    expect learned.text_at("latest_dry_at") == "{start_plus(11) + 6m + 40s}"

    expect admin().delete("/sites/{add_site("Ford")}/logs/{entry}").status() == 404
    expect admin().delete("/sites/{id}/logs/{entry}").status() == 204
    expect site(id).int_at("burn_samples") == 0
  })
}

test "a reading in the middle of a logged period is compared with that moment's estimate" {
  with_server(() => {
    id = add_site("Ridge")
    _ = dip(id, 500, start_plus(-10))
    _ = log_hours(id, -10, 0, 20)
    reading = dip(id, 484, start_plus(-5))
    expect reading.int_at("expected_least_liters") == 480
    expect reading.int_at("expected_most_liters") == 488
    expect reading.int_at("difference_liters") == 0
  })
}

test "no hour is logged twice, even by two operators at once" {
  with_server(() => {
    (id, other) = (add_site("Ridge"), add_site("Ford"))
    statuses = tasks.map_index(2, i => log_hours(id, -10 + i, -5, 50).status())
    expect statuses.sorted() == [201, 409]
    expect log_hours(id, -5, -4, 0).status() == 201 and log_hours(other, -9, -4, 50).status() == 201
    expect log_hours(id, -2, -2, 50).status() == 400 and log_hours(id, -2, 1, 50).status() == 400
    expect admin().get("/sites/{id}/logs").int_at("items.size") == 2
  })
}

test "a learned rate doesn't outlast the last fifty readings" {
  with_server(() => {
    id = add_site("Ridge")
    _ = (log_hours(id, -100, -90, 100), dip(id, 1000, start_plus(-100)))
    for hours in -90..=-42 { _ = dip(id, 800, start_plus(hours)) }
    expect burn_rates(id) == "7.20 to 22.00 from 1"
    _ = dip(id, 800, start_plus(-41))
    expect burn_rates(id) == "6.00 to 10.00 from 0"
  })
}

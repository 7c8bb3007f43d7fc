import ./sample_history { delivered, dipped, grid_off, grid_on, logged }
import ./units { hour }

fn span(from: Int, until: Int, activity: Activity, report: Fuel? = none) -> Span {
  Span { from: from * hour, until: until * hour, activity, report }
}

expect spans([], []).is_empty()

test "reports split the periods that they fall in, whatever order they came in" {
  periods = [logged(4, 6, 0), logged(8, 9, 70), logged(1, 4, 50)]
  expect spans(periods, [delivered(9, 30), dipped(0, 100), dipped(2, 90)]) == [
    span(0, 0, :unlogged, :reading(100)),
    span(0, 1, :unlogged),
    span(1, 2, :running(50), :reading(90)),
    span(2, 4, :running(50)),
    span(4, 6, :off),
    span(6, 8, :unlogged),
    span(8, 9, :running(70)),
    span(9, 9, :unlogged, :delivery(30)),
  ]
}

test "two reports within a second keep their order" {
  later = Report { at: Moment.from_ms(900), fuel: :reading(5) }
  earlier = Report { at: Moment.from_ms(100), fuel: :delivery(7) }
  expect spans([], [later, earlier]).filter_map(each => each.report) == [earlier.fuel, later.fuel]
}

test "a generator is off while it's on the grid, unless it's logged" {
  grid = [grid_off(6), grid_on(3), grid_off(-5), grid_on(1)]
  expect spans([logged(2, 4, 50)], [dipped(0, 100), dipped(8, 70)], grid) == [
    span(0, 0, :unlogged, :reading(100)),
    span(0, 1, :unlogged),
    span(1, 2, :off),
    span(2, 4, :running(50)),
    span(4, 6, :off),
    span(6, 8, :unlogged, :reading(70)),
  ]
}

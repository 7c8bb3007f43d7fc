fn importances(tower_count: Size, links: [(Int, Int)]) -> List<Int> {
  relays = Relays.new(tower_count, links)
  List.filled_by(tower_count, tower => relays.importance(tower))
}

test "a chain counts every tower below" { expect importances(4, [(0, 1), (1, 2)]) == [3, 2, 1, 1] }

test "the foot of a diamond is counted once" {
  expect importances(4, [(0, 1), (0, 2), (1, 3), (2, 3)]) == [4, 2, 2, 1]
}

test "a ring counts each of its towers once" {
  expect importances(4, [(0, 1), (1, 2), (2, 0), (2, 3)]) == [4, 4, 4, 1]
}

type Tower = Int where 0 <= it < 6

test "importance agrees with spreading an outage link by link" (
  links: List<(Tower, Tower)>,
  first: Tower,
) {
  var is_dark = List.filled_by(6, tower => tower == first)
  for _ in 0..6 {
    for (uplink, tower) in links {
      if is_dark[uplink] { is_dark[tower] = true }
    }
  }

  expect importances(6, links.map(((a, b)) => (Int(a), Int(b))))[first]
    == is_dark.count(each => each)
}

// Which towers lose service when one goes dark.
import graph { Graph }

// The links between towers, which are numbered from 0. They may form diamonds and rings.
pub type Relays { downstream: Graph }

pub spec fn Relays.has_link(self, uplink: Int, tower: Int) -> Bool {
  0 <= uplink < @downstream.node_count
    and any next in @downstream.successors(uplink) { next == tower }
}

// In each link, the first tower is the uplink, and the second relays through it.
pub fn Relays.new(tower_count: Size, links: [(Int, Int)]) -> Relays {
  // It has exactly the links that it was given.
  claim result.downstream.node_count == tower_count
  claim every (uplink, tower) in links { result.downstream.successors(uplink).has(u32(tower)) }
  claim every uplink in 0..tower_count, tower in result.downstream.successors(uplink) {
    links.has((uplink, Int(tower)))
  }

  claim every uplink: Int, tower: Int {
    result.has_link(uplink, tower) == links.has((uplink, tower))
  }

  Relays {
    downstream: Graph.from_edges(tower_count, links) else panic("a link joins two known towers"),
  }
}

// The links have to have been given in the same order.
pub fn Relays.is_same_as(self, other: Relays) -> Bool {
  @downstream.to_lists() == other.downstream.to_lists()
}

// The tower itself, and all that relay through it, however many hops away.
pub fn Relays.served_by(self, tower: Size) -> List<u32> {
  require tower < @downstream.node_count

  // No tower is there twice.
  claim every i in 0..result.size, j in 0..i { result[i] != result[j] }

  // None is left out: it has the tower, and whatever relays through one that it has.
  claim result.has(u32(tower))
  claim every each in result, next in @downstream.successors(Int(each)) { result.has(next) }

  // Each of the others relays through one that's before it.
  claim every i in 0..result.size {
    result[i] == tower or any j in 0..i { @downstream.successors(Int(result[j])).has(result[i]) }
  }

  @downstream.reachable([tower])
}

// Whether `dark` has all that goes down with `tower`.
pub spec fn Relays.is_outage(self, tower: Int, dark: [Int]) -> Bool {
  dark.has(tower) and every uplink in dark, next: Int {
    if @has_link(uplink, next) { dark.has(next) }
  }
}

pub fn Relays.importance(self, tower: Size) -> Size {
  require tower < @downstream.node_count

  // It's the length of the shortest list that has all that goes down with the tower.
  claim any dark: List<Int> { @is_outage(tower, dark) and dark.size == result }
  claim every dark: List<Int> {
    if @is_outage(tower, dark) { result <= dark.size }
  }

  served = @served_by(tower)
  prove every dark: List<Int> {
    if @is_outage(tower, dark) { served.size <= dark.size }
  } by {
    outage_spreads(self, tower, dark, served, served.size)
    pigeonhole(served, each => Int(each), dark)
  }

  served.size
}

// An outage reaches the first `count` of a list in which each tower relays through an earlier one.
proof fn outage_spreads(relays: Relays, tower: Int, dark: [Int], served: [u32], count: Int) {
  require relays.is_outage(tower, dark) and 0 <= count <= served.size
  require every i in 0..served.size {
    served[i] == tower or any j in 0..i { relays.has_link(Int(served[j]), Int(served[i])) }
  }

  claim every i in 0..count { dark.has(Int(served[i])) }

  if count > 0 { outage_spreads(relays, tower, dark, served, count - 1) }
}

// Which towers lose service when one goes dark.
import graph { Graph }

// The links between towers, which are numbered from 0. They may form diamonds and rings.
pub type Relays { downstream: Graph }

// In each link, the first tower is the uplink, and the second relays through it.
pub fn Relays.new(tower_count: Size, links: [(Int, Int)]) -> Relays {
  // It has exactly the links that it was given.
  claim result.downstream.node_count == tower_count
  claim every (uplink, tower) in links { result.downstream.successors(uplink).has(u32(tower)) }
  claim every uplink in 0..tower_count, tower in result.downstream.successors(uplink) {
    links.has((uplink, Int(tower)))
  }

  Relays {
    downstream: Graph.from_edges(tower_count, links) else panic("a link joins two known towers"),
  }
}

// The tower itself, and all that relay through it, however many hops away.
pub fn Relays.served_by(self, tower: Size) -> List<u32> {
  require tower < @downstream.node_count

  // No tower is there twice.
  claim every i in 0..result.size, j in 0..i { result[i] != result[j] }

  // None is left out: it has the tower, and whatever relays through one that it has.
  claim result.has(u32(tower))
  claim every each in result, next in @downstream.successors(Int(each)) { result.has(next) }

  // Each of the others relays through one that's before it.
  claim every i in 0..result.size {
    result[i] == tower or any j in 0..i { @downstream.successors(Int(result[j])).has(result[i]) }
  }

  @downstream.reachable([tower])
}

pub fn Relays.importance(self, tower: Size) -> Size {
  require tower < @downstream.node_count

  @served_by(tower).size
}

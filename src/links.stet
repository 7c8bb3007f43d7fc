// The relay links between sites, and the importance that they give each one.
import error
import json { Json }
import sql { Row }
import server/db { Tx }
import server/http
import server/verbs { Verbs }
import ./access { Driver, Operator }
import ./checks { bad_field }
import ./relays { Relays }

pub fn add_routes(edit router: http.Router<Text>) {
  router.change("PUT /sites/:id/relays", set_uplinks)
  router.query("GET /sites/:id/relays", show_relays)
}

data Link is Row { site_id: Int, uplink_id: Int }

// A tower's number in `relays` is its site's position in `site_ids`.
pub type Network {
  site_ids: List<Int>,
  numbers: Map<Int, Int>,
  relays: Relays,
  links: ProofOnly<List<Link>>,
}
  claim every id, number in @numbers { 0 <= number < @site_ids.size and @site_ids[number] == id }

  // `relays` has exactly those links, the right way round.
  claim every link in @links {
    @numbers.get(link.uplink_id) is some(uplink)
      and @numbers.get(link.site_id) is some(tower)
      and @relays.has_link(uplink, tower)
  }
  claim every uplink: Int, tower: Int {
    if @relays.has_link(uplink, tower) {
      any link in @links {
        @numbers.get(link.uplink_id) == uplink and @numbers.get(link.site_id) == tower
      }
    }
  }

fn Network.new(take site_ids: List<Int>, links: [Link]) -> Network {
  claim result.links == links

  var numbers = Map<Int, Int>()
  for number, id in site_ids { numbers[id] = number }

  pairs = links.map(link => (number_of(numbers, link.uplink_id), number_of(numbers, link.site_id)))
  Network { relays: Relays.new(site_ids.size, pairs), site_ids, numbers, links: proof_only(links) }
}

pub fn load(edit tx: Tx) -> Network {
  Network(
    tx.all<Int>("select id from {access.sites()} order by id"),
    tx.all<Link>("select * from {access.links()} order by site_id, uplink_id"),
  )
}

pub fn Network.is_same_as(self, other: Network) -> Bool {
  @site_ids == other.site_ids and @relays.is_same_as(other.relays)
}

fn number_of(numbers: Map<Int, Int>, site_id: Int) -> Int {
  numbers.get(site_id) else panic("the site was read in the same transaction as the network")
}

spec fn Network.site_at(self, tower: Int) -> Int? {
  if @site_ids.get(tower) is some(id) and @numbers.get(id) == tower { id } else { none }
}

// Whether `dark` has the id of every site that goes down with this one.
pub spec fn Network.is_outage(self, site_id: Int, dark: [Int]) -> Bool {
  dark.has(site_id) and every link in @links {
    if dark.has(link.uplink_id) { dark.has(link.site_id) }
  }
}

pub fn Network.importance(self, site_id: Int) -> Size {
  // It's the length of the shortest such list, so no tower is left out, and none is counted twice.
  claim any dark: List<Int> { @is_outage(site_id, dark) and dark.size == result }
  claim every dark: List<Int> {
    if @is_outage(site_id, dark) { result <= dark.size }
  }

  tower = number_of(@numbers, site_id)
  count = @relays.importance(tower)
  prove every dark: List<Int> {
    if @is_outage(site_id, dark) { count <= dark.size }
  } by {
    prove @relays.is_outage(tower, dark.map(id => @numbers.get(id) else -1))
  }

  prove every towers: List<Int> {
    if @relays.is_outage(tower, towers) {
      any dark: List<Int> { @is_outage(site_id, dark) and dark.size == towers.size }
    }
  } by {
    prove @is_outage(site_id, towers.map(each => @site_at(each) else site_id))
  }

  count
}

fn Network.dependents(self, site_id: Int) -> List<Int> {
  served = @relays.served_by(number_of(@numbers, site_id)).map(tower => @site_ids[tower])
  served.filter(id => id != site_id).sorted()
}

data Uplinks is Json { relays_through: List<Int> }
data RelaysView is Json { relays_through: List<Int>, dependents: List<Int>, importance: Int }

fn show_relays(_: Driver, edit tx: Tx, id: Int) -> RelaysView {
  check_exists(edit tx, id)
  network = load(edit tx)
  RelaysView {
    relays_through: tx.all<Int>(
      "select uplink_id from {access.links()} where site_id = {id} order by 1"
    ),
    dependents: network.dependents(id),
    importance: network.importance(id),
  }
}

fn check_exists(edit tx: Tx, id: Int) {
  _ = error.found(tx.one<Int>("select id from {access.sites()} where id = {id}"))
}

// This replies with nothing, since reading the whole network would conflict with every other change
// to it.
fn set_uplinks(operator: Operator, edit tx: Tx, id: Int, new: Uplinks) {
  check_exists(edit tx, id)
  wanted = Set.of(new.relays_through).keys()
  found = tx.all<Int>("select id from {access.sites()} where id = any({wanted}) and id <> {id}")
  if found.size != wanted.size {
    fail bad_field("relays_through", "must be the ids of other sites")
  }

  tx.execute("delete from {access.links_for(operator)} where site_id = {id}")
  _ = tx.insert_all(
    access.links_for(operator),
    found.map(uplink_id => Link { site_id: id, uplink_id }),
  )
}

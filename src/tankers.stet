// The fleet. Each tanker loads at its own depot, and returns there.
import error
import format { Flat }
import json { Json }
import sql { Row }
import server/db { Page, Tx }
import server/http { Created }
import server/row
import server/row_ids { Id }
import server/verbs { Verbs }
import ./access { Driver, Operator, Paging, Tankers }
import ./places { Place }
import ./units { Latitude, Longitude, Name, PositiveLiters, Speed }

pub fn add_routes(edit router: http.Router<Text>) {
  router.change("POST /tankers", add_tanker)
  router.read("GET /tankers", list_tankers)
  router.change("PATCH /tankers/:id", change_tanker)
}

// All that can be changed. The capacity can't, since runs have been scheduled by it.
pub data Details {
  name: Name,
  depot_latitude: Latitude,
  depot_longitude: Longitude,
  speed_kmh: Speed = 40,
  is_in_service: Bool = true,
}

Details is Json

pub fn Details.depot(self) -> Place { Place(@depot_latitude, @depot_longitude) }

data NewTanker is Json { capacity_liters: PositiveLiters, details: Flat<Details> }

pub data Tanker { id: Int, capacity_liters: PositiveLiters, details: Details }
pub Tanker is Row

data TankerView is Json { id: Id<Tankers>, capacity_liters: Int, details: Flat<Details> }
TankerView is row_ids.Searchable { skip details }

fn Tanker.view(self) -> TankerView {
  TankerView { id: Id<Tankers>(@id), capacity_liters: @capacity_liters, details: Flat(@details) }
}

fn add_tanker(operator: Operator, edit tx: Tx, new: NewTanker) -> Created<TankerView> {
  details = new.details.value
  added = row.required(tx.execute_one<Tanker>("""
    insert into {access.tankers_for(operator)}
      (capacity_liters, name, depot_latitude, depot_longitude, speed_kmh, is_in_service)
    values ({new.capacity_liters}, {details.name}, {details.depot_latitude},
      {details.depot_longitude}, {details.speed_kmh}, {details.is_in_service})
    returning *
    """))
  Created(added.view())
}

fn list_tankers(_: Driver, paging: Paging) -> Page<TankerView> {
  page = db.page<Tanker>(access.tankers(), "id", paging.page())
  Page { items: page.items.map(tanker => tanker.view()), next: page.next }
}

fn change_tanker(
  operator: Operator,
  edit tx: Tx,
  id: Int,
  patch: http.Patch<Details>,
) -> TankerView {
  before = error.found(tx.find<Tanker>(access.tankers(), id))
  after = Tanker { ..before, details: patch.applied_to(before.details) }
  tx.save(access.tankers_for(operator), before, after)
  if not after.details.is_in_service {
    tx.execute("""
      update {access.runs_to_plan(operator)} set status = 'canceled'
      where tanker_id = {id} and status = 'planned'
      """)
  }

  after.view()
}

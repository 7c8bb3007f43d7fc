// What `best_slot` proves of a slot, and `book` relies on.
part of itineraries

spec fn Itinerary.back_before(self, index: Int) -> Int {
  @trips.get(index - 1)?.soonest.returns_at else @tanker.free_at
}

// Whether a tanker that leaves one place can make the slot's stop, and be at the next when it's
// due.
spec fn Slot.fits(
  self,
  tanker: Tanker,
  from: Place,
  leaves_at: Int,
  to: Place,
  due_at: Int,
) -> Bool {
  leaves_at + from.drive_to(@stop.place, tanker.speed) <= @arrives_at
    and @stop.opens_at <= @arrives_at <= @stop.due_at
    and @arrives_at + stop_time + @stop.place.drive_to(to, tanker.speed) <= due_at
}

// Whether the slot fits if all before it is as early as it can be, and all after as late as it may
// be.
pub spec fn Itinerary.has_room_for(self, slot: Slot) -> Bool {
  depot = @tanker.depot
  match slot.position {
    :new_trip(index) => index <= @trips.size
      and slot.fits(
        @tanker,
        depot,
        @back_before(index) + loading_time,
        depot,
        @latest.get(index)?.loads_at else no_deadline,
      )
    :in_trip(index, before) => {
      trip = @trips.get(index) else return false
      latest = @latest.get(index) else return false
      stops = trip.run.stops
      leaves_at = if before == 0 {
        @back_before(index) + loading_time
      } else {
        trip.soonest.starts_leg(before)
      }

      before <= stops.size
        and slot.fits(
          @tanker,
          stops.get(before - 1)?.place else depot,
          leaves_at,
          stops.get(before)?.place else depot,
          latest.ends_leg(before),
        )
    }
  }
}

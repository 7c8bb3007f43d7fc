// What a new plan can count on from a run that's on the road.
import ./manifests { Stop }
import ./needs { Arrival }
import ./places { Place }
import ./runs { stop_time }
import ./units { Seconds, Speed, hour }

// A run that's further behind than this may have broken down.
const max_delay: Seconds = hour

// The tanker left this place no sooner than `at`.
pub data Departure { place: Place, at: Seconds }

// Where a run has been and is going. `places` has where each stop's site now is, by the site's id.
pub data Trail { loaded: Departure, last_delivery: Departure?, places: Map<Int, Place> }

// Where the tanker is driving on from. That's its last delivery, and also the last place that it
// has got to on its timetable, unless it was to have left there by the time of that delivery.
fn Trail.departures(self, stops: [Stop]) -> List<Departure> {
  timetabled = match stops.last_where(stop => stop.is_done) {
    some(made) => Departure {
      place: @places[made.site_id],
      at: made.arrives_at.seconds() + stop_time,
    }
    none => @loaded
  }

  delivery = @last_delivery else return [timetabled]
  if delivery.at > timetabled.at { [delivery] } else { [timetabled, delivery] }
}

fn reaches(from: [Departure], to: Place, speed: Speed, shown: Moment) -> Seconds {
  claim result >= shown.seconds()
  claim every each in from { each.at + each.place.drive_to(to, speed) <= result }

  var at = shown.seconds()
  for each in from { at = max(at, each.at + each.place.drive_to(to, speed)) }
  at
}

pub data Outlook { arrivals: List<Arrival>, back_at: Seconds }

// Whether there's time to drive to `to` by `at`, after pumping at the last of `made`, or else from
// each of `departures`.
spec fn Trail.has_time(
  self,
  departures: [Departure],
  made: [Arrival],
  to: Place,
  speed: Speed,
  at: Int,
) -> Bool {
  last = made.last()
    else return every from in departures { from.at + from.place.drive_to(to, speed) <= at }
  @places.get(last.site_id) is some(place) and last.at + stop_time + place.drive_to(to, speed) <= at
}

// The run's own times may come from other positions and another speed, so they're only the soonest
// that's counted on. Returns none if the run is too far behind to count on.
pub fn outlook(
  stops: [Stop],
  returns_at: Moment,
  trail: Trail,
  depot: Place,
  speed: Speed,
  now: Seconds,
) -> Outlook? {
  // It counts on just the stops that are ahead, and on nothing sooner than the run shows.
  spec ahead = manifests.ahead(stops)
  claim if result is some(found) {
    found.back_at >= returns_at.seconds()
      and found.arrivals.size == ahead.size
      and every at, stop in ahead {
        found.arrivals[at].site_id == stop.site_id
          and found.arrivals[at].liters == stop.liters
          and found.arrivals[at].at >= stop.arrives_at.seconds()
      }
  }

  // No drive is quicker than the places and the speed allow.
  spec departures = trail.departures(stops)
  claim if result is some(found) {
    trail.has_time(departures, found.arrivals, depot, speed, found.back_at)
      and every leg, next in found.arrivals {
        trail.places.get(next.site_id) is some(place)
          and trail.has_time(departures, found.arrivals[..leg], place, speed, next.at)
      }
  }

  var arrivals = List<Arrival>(), from = trail.departures(stops)
  for stop in manifests.ahead(stops) {
    invariant match arrivals.last() {
      some(last) => from.size == 1
        and from[0].at == last.at + stop_time
        and trail.places.get(last.site_id) is some(left)
        and identical(from[0].place, left)
      none => identical(from, departures)
    }

    invariant every leg, next in arrivals {
      trail.places.get(next.site_id) is some(to)
        and trail.has_time(departures, arrivals[..leg], to, speed, next.at)
    }

    place = trail.places[stop.site_id]
    at = reaches(from, place, speed, stop.arrives_at)
    arrivals.push(Arrival { site_id: stop.site_id, at, liters: stop.liters })
    from = [Departure { place, at: at + stop_time }]
  }

  back_at = reaches(from, depot, speed, returns_at)
  delay = max(now - (arrivals.first()?.at else back_at), 0)
  if delay > max_delay { return none }

  Outlook {
    arrivals: arrivals.map(each => Arrival { ..each, at: each.at + delay }),
    back_at: back_at + delay,
  }
}

// What a new plan can count on from a run that's on the road.
import ./manifests { Stop }
import ./needs { Arrival }
import ./units { Seconds, hour }

// A run that's further behind than this may have broken down.
const max_delay: Seconds = hour

pub data Outlook { arrivals: List<Arrival>, back_at: Seconds }

// Returns none if the run is too far behind to count on.
pub fn outlook(stops: [Stop], returns_at: Moment, now: Seconds) -> Outlook? {
  ahead = manifests.ahead(stops)
  due_at = ahead.first()?.arrives_at else returns_at
  delay = max(now - due_at.seconds(), 0)
  if delay > max_delay { return none }

  Outlook {
    arrivals: ahead.map(stop => Arrival {
      site_id: stop.site_id,
      at: stop.arrives_at.seconds() + delay,
      liters: stop.liters,
    }),
    back_at: returns_at.seconds() + delay,
  }
}

// A scene's clock, and holding a request up partway.
import json
import tasks
import time
import server/scenarios { Reply, set_peer, wait }

// A scene starts just after this.
pub fn start_plus(hours: Int) -> Moment {
  (time.parse("2027-03-01T09:00:00Z") else panic("that's a time")) + 1h * hours
}

pub fn wait_until(at: Moment) { wait(at - Clock.now()) }

// A time in a reply, to the nearest minute from the scene's start.
pub fn time_at(reply: Reply, path: Str) -> Duration {
  1m * ((json.decode<Moment>(reply.json_at(path)) + 30s - start_plus(0)).seconds() / 60)
}

// Sends a request whose calls to the database take a second each. After `delay`, `meanwhile` runs
// at full speed, while the call that's under way is still held up.
pub fn held_up<T: Owned>(
  delay: Duration,
  send: concurrent fn() -> Reply,
  meanwhile: concurrent fn() -> T,
) -> (Reply, T) {
  set_peer("sql", :slow(1s))
  tasks.all(send, () => {
    wait(delay)
    set_peer("sql", :ok)
    meanwhile()
  })
}

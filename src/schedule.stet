// Looks ahead, so that a packet that has waited for a partner starts by its limit.
//
// The plan is always to send the packets alone, in order of their limits. It never counts on a mix,
// since a village may restart and forget what it held. The relay may be silent only while every
// packet can still keep to that plan, and may send a frame only if those that have waited can.
import ./airtime { Airtime }
import ./packet { PacketId }

// A packet that has yet to be broadcast.
pub data Departure {
  id: PacketId,
  limit: MonotonicTime,
  length: Duration,  // of a frame that carries it alone
  has_waited: Bool = false,
}

pub type Schedule { pub readonly departures: List<Departure> = [] }  // in order of their limits

pub fn Schedule.new() -> Schedule { Schedule {} }

pub fn Schedule.add(edit self, id: PacketId, limit: MonotonicTime, length: Duration) {
  position = @departures.partition_point(departure => departure.limit <= limit)
  @departures.insert(position, Departure { id, limit, length })
}

pub fn Schedule.remove(edit self, id: PacketId) {
  position = @departures.find_where(departure => departure.id == id) else return
  _ = @departures.remove(position)
}

pub fn Schedule.first(self) -> PacketId? { @departures.first()?.id }

pub fn Schedule.first_that_waited(self) -> PacketId? {
  @departures.first_where(departure => departure.has_waited)?.id
}

// Returns the least time that any of the departures has to spare, which is negative if it's late.
fn slack(departures: [Departure], starts: [MonotonicTime]) -> Duration {
  var least: Duration = forever
  for i, departure in departures { least = min(least, departure.limit - starts[i]) }
  least
}

fn Schedule.slack(self, airtime: Airtime, now: MonotonicTime) -> Duration {
  slack(@departures, airtime.forecast(@departures.map(departure => departure.length), now))
}

// Returns when the first packet has to leave, for the others to follow by their limits. Past frames
// play no part, since leaving sooner wouldn't bring their airtime back sooner.
pub fn Schedule.leave_by(self, airtime: Airtime, now: MonotonicTime) -> MonotonicTime {
  if @departures.is_empty() { return MonotonicTime.distant_future() }
  now + @slack(Airtime.new(airtime.allowance), now)
}

// Returns false if a packet has to leave now. Otherwise they all count as having waited.
pub fn Schedule.wait(edit self, airtime: Airtime, now: MonotonicTime) -> Bool {
  if @leave_by(airtime, now) <= now or @slack(airtime, now) < 0s { return false }
  for edit departure in @departures { departure.has_waited = true }
  true
}

// Says whether a frame can start now, and all the packets that have waited, apart from those that
// it carries, still follow by their limits.
pub fn Schedule.has_room_for(
  self,
  carried: [PacketId],
  length: Duration,
  airtime: Airtime,
  now: MonotonicTime,
) -> Bool {
  left = @departures.filter(departure => departure.has_waited and not carried.has(departure.id))
  starts = airtime.forecast([length] + left.map(departure => departure.length), now)
  slack(left, starts[1..]) >= 0s
}

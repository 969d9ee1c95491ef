// Looks ahead, so that a packet that has waited for a partner starts by its limit.
//
// The plan is always to send the packets alone, in order of their limits. It never counts on a mix,
// since a village may restart and forget what it held. The relay may be silent only while every
// packet can still keep to that plan, and may send a frame only if those that have waited can.
import ./airtime { Airtime, Allowance }
import ./packet { PacketId }

// A packet that has yet to be broadcast.
pub data Departure {
  id: PacketId,
  limit: MonotonicTime,
  length: Duration,  // of a frame that carries it alone
  has_waited: Bool = false,
}

pub type Schedule {
  pub readonly departures: List<Departure> = [],  // in order of their limits
  total_length: Duration = 0s,
}

pub fn Schedule.new() -> Schedule { Schedule {} }

pub fn Schedule.add(edit self, id: PacketId, limit: MonotonicTime, length: Duration) {
  position = @departures.partition_point(departure => departure.limit <= limit)
  @departures.insert(position, Departure { id, limit, length })
  @total_length += length
}

pub fn Schedule.remove(edit self, id: PacketId) {
  position = @departures.find_where(departure => departure.id == id) else return
  @total_length -= @departures.remove(position).length
}

pub fn Schedule.first(self) -> PacketId? { @departures.first()?.id }

pub fn Schedule.first_that_waited(self) -> PacketId? {
  @departures.first_where(departure => departure.has_waited)?.id
}

// Returns how late the latest of the chosen packets would be, if they followed a frame that starts
// now and takes `ahead`.
fn Schedule.lateness(
  self,
  ahead: Duration,
  airtime: Airtime,
  now: MonotonicTime,
  is_chosen: fn(Departure) -> Bool,
) -> Duration {
  // This runs for every frame that's heard, so it skips the packets that could go last of all.
  total = ahead + @total_length
  all_done = if airtime.has_room_for(total, now) {
    now + total
  } else {
    MonotonicTime.distant_future()
  }

  pressed = @departures[
    ..@departures.partition_point(departure => departure.limit < all_done)
  ].filter(departure => is_chosen(departure))

  starts = airtime.forecast([ahead] + pressed.map(departure => departure.length), now)
  var latest = 0s
  for i, departure in pressed { latest = max(latest, starts[i + 1] - departure.limit) }
  latest
}

// Returns when the first packet has to leave, for the others to follow by their limits. Past frames
// play no part, since leaving sooner wouldn't bring their airtime back sooner.
pub fn Schedule.leave_by(self, allowance: Allowance) -> MonotonicTime {
  first = @departures.first() else return MonotonicTime.distant_future()
  first.limit - @lateness(0s, Airtime.new(allowance), first.limit, _ => true)
}

// Returns false if a packet has to leave now. Otherwise they all count as having waited.
pub fn Schedule.wait(edit self, airtime: Airtime, now: MonotonicTime) -> Bool {
  if @lateness(0s, airtime, now + 1us, _ => true) > 0s { return false }
  for edit departure in @departures { departure.has_waited = true }
  true
}

// Says whether a frame can start now, and all the packets that have waited, apart from those that
// it carries, still follow by their limits.
pub fn Schedule.has_room_for(
  self,
  carried: [PacketId],
  length: Duration,
  airtime: Airtime,
  now: MonotonicTime,
) -> Bool {
  @lateness(length, airtime, now, other => other.has_waited and not carried.has(other.id)) == 0s
}

// Looks ahead, so that a packet that has waited for a partner starts by its limit.
//
// The plan is always to send the packets alone, in order of their limits. It never counts on a mix,
// since a village may restart and forget what it held. The relay may be silent only while every
// packet can still keep to that plan, and may send a frame only if those that have waited can.
import ./airtime { Airtime, Allowance }
import ./packet { PacketId }

// A packet that has yet to be broadcast.
pub data Departure {
  id: PacketId,
  limit: MonotonicTime,
  length: Duration,  // of a frame that carries it alone
  has_waited: Bool = false,
} where length >= 0s

pub type Schedule { pub readonly departures: List<Departure> = [], total_micros: Int = 0 }
  // The departures are in order of their limits.
  claim every i in 0..@departures.size, j in i..@departures.size {
    @departures[i].limit <= @departures[j].limit
  }

  claim every i in 0..@departures.size, j in 0..i { @departures[i].id != @departures[j].id }
  claim @total_micros == @departures.sum(departure => departure.length.micros())

pub fn Schedule.new() -> Schedule { Schedule {} }

// Claims see the schedule as a map from ids to departures.
pub spec fn Schedule.get(self, id: PacketId) -> Departure? {
  opaque

  claim if result is some(departure) { departure.id == id and @departures.has(departure) }
  claim every departure in @departures { departure.id != id or result == departure }

  @departures.first_where(departure => departure.id == id)
}

pub fn Schedule.add(edit self, id: PacketId, limit: MonotonicTime, length: Duration) {
  proved require @get(id) is none
  claim every other: PacketId {
    @get(other) == if other == id { Departure { id, limit, length } } else { (old self).get(other) }
  }

  position = @departures.partition_point(departure => departure.limit <= limit)
  @departures.insert(position, Departure { id, limit, length })
  @total_micros += length.micros()
}

pub fn Schedule.remove(edit self, id: PacketId) {
  claim every other: PacketId {
    @get(other) == if other == id { none } else { (old self).get(other) }
  }

  position = @departures.find_where(departure => departure.id == id) else return
  @total_micros -= @departures.remove(position).length.micros()
}

pub fn Schedule.remove_all(edit self, ids: [PacketId]) {
  claim every id: PacketId {
    @get(id) == if ids.has(id) { none } else { (old self).get(id) }
  }

  for done, id in ids {
    invariant every other: PacketId {
      @get(other) == if ids[..done].has(other) { none } else { (old self).get(other) }
    }

    @remove(id)
  }
}

pub fn Schedule.first(self) -> PacketId? { @departures.first()?.id }

pub fn Schedule.first_that_waited(self) -> PacketId? {
  @departures.first_where(departure => departure.has_waited)?.id
}

// Returns how late the latest of the chosen packets would be, if they followed a frame that starts
// now and takes `ahead`.
fn Schedule.lateness(
  self,
  ahead: Duration,
  airtime: Airtime,
  now: MonotonicTime,
  is_chosen: fn(Departure) -> Bool,
) -> Duration {
  require ahead >= 0s
  claim result >= 0s
  claim result == 0s or any departure in @departures { is_chosen(departure) }
  claim every departure in @departures {
    if result == 0s and is_chosen(departure) { now + ahead <= departure.limit }
  }

  // This runs for every frame that's heard, so it skips any packet that would be on time even last.
  total = ahead + @total_micros * 1us
  all_done = if airtime.has_room_for(total, now) {
    now + total
  } else {
    MonotonicTime.distant_future()
  }

  at_risk = @departures.partition_point(departure => departure.limit < all_done)
  pressed = @departures[..at_risk].filter(departure => is_chosen(departure))

  starts = airtime.forecast([ahead] + pressed.map(departure => departure.length), now)
  var latest = 0s
  for i, departure in pressed {
    invariant latest > 0s or every done in pressed[..i] { now + ahead <= done.limit }

    latest = max(latest, starts[i + 1] - departure.limit)
  }

  latest
}

// Returns when the first packet has to leave, for the others to follow by their limits. Past frames
// play no part, since leaving sooner wouldn't bring their airtime back sooner.
pub fn Schedule.leave_by(self, allowance: Allowance) -> MonotonicTime {
  first = @departures.first() else return MonotonicTime.distant_future()
  first.limit - @lateness(0s, Airtime.new(allowance), first.limit, _ => true)
}

// Returns false if a packet has to leave now. Otherwise they all count as having waited.
pub fn Schedule.wait(edit self, airtime: Airtime, now: MonotonicTime) -> Bool {
  claim if result {
    every departure in @departures { departure.has_waited }
  }

  claim if not result { identical(self, old self) and @departures.size > 0 }
  claim if result {
    every id: PacketId {
      @get(id) == (old self).get(id).map(departure => Departure { ..departure, has_waited: true })
    }
  }

  if @lateness(0s, airtime, now + 1us, _ => true) > 0s { return false }
  for edit departure in @departures { departure.has_waited = true }
  true
}

// Each packet that has waited is either in the frame, or within its limit when the frame ends.
pub spec fn Schedule.is_cleared_by(self, carried: [PacketId], end: MonotonicTime) -> Bool {
  every departure in @departures {
    if departure.has_waited { carried.has(departure.id) or end <= departure.limit }
  }
}

// Says whether a frame can start now, and all the packets that have waited, apart from those that
// it carries, still follow by their limits.
pub fn Schedule.has_room_for(
  self,
  carried: [PacketId],
  length: Duration,
  airtime: Airtime,
  now: MonotonicTime,
) -> Bool {
  require length >= 0s
  claim if result { @is_cleared_by(carried, now + length) }
  claim result or @first_that_waited() is some(id) and @get(id) is not none

  @lateness(length, airtime, now, other => other.has_waited and not carried.has(other.id)) == 0s
}

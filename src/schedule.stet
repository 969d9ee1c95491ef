// Looks ahead, so that a packet that has waited for a partner starts by its limit.
//
// The plan is always to send the packets alone, in order of their limits. It never counts on a mix,
// since a village may restart and forget what it had. The relay may be silent only while every
// packet can still keep to that plan, and may send a frame only if those that have waited can.
part proofs/schedule

import ./airtime { Airtime, Allowance, Burst, micros }
import ./packet { PacketId }
import ./plan { Plan, can_go, lengths_of }

// A packet that has yet to be broadcast.
pub data Departure {
  id: PacketId,
  limit: MonotonicTime,  // the latest that the relay may plan to send it
  length: Duration,      // the time to set aside for a frame that carries it alone
  has_waited: Bool = false,
} where length >= 0s and MonotonicTime.distant_past() < limit < MonotonicTime.distant_future()

pub type Schedule { pub readonly departures: List<Departure> = [], total_micros: Int = 0 }
  // The departures are in order of their limits.
  claim every i in 0..@departures.size, j in i..@departures.size {
    @departures[i].limit <= @departures[j].limit
  }

  claim every i in 0..@departures.size, j in 0..i { @departures[i].id != @departures[j].id }
  claim @total_micros == @departures.sum(departure => departure.length.micros())

pub fn Schedule.new() -> Schedule { Schedule {} }

// Claims see the schedule as a map from ids to departures.
pub spec fn Schedule.get(self, id: PacketId) -> Departure? {
  opaque

  claim if result is some(departure) { departure.id == id and @departures.has(departure) }
  claim every departure in @departures { departure.id != id or result == departure }

  @departures.first_where(departure => departure.id == id)
}

pub spec fn Schedule.waited(self) -> [Departure] {
  @departures.filter(departure => departure.has_waited)
}

// Those that have waited, apart from the ones that a frame carries.
pub spec fn Schedule.left_by(self, carried: [PacketId]) -> [Departure] {
  @departures.filter(other => other.has_waited and not carried.has(other.id))
}

pub fn Schedule.add(edit self, id: PacketId, limit: MonotonicTime, length: Duration) {
  proved require @get(id) is none
  claim @waited() == (old self).waited()
  claim every other: PacketId {
    @get(other) == if other == id { Departure { id, limit, length } } else { (old self).get(other) }
  }

  position = @departures.partition_point(departure => departure.limit <= limit)
  @departures.insert(position, Departure { id, limit, length })
  @total_micros += length.micros()
}

pub fn Schedule.remove(edit self, id: PacketId) {
  claim @departures == (old @departures).filter(departure => departure.id != id)
  claim @waited() == (old self).waited()
    or any gone in 0..(old self).waited().size { @waited() == (old self).waited().without(gone) }
  claim every other: PacketId {
    @get(other) == if other == id { none } else { (old self).get(other) }
  }

  position = @departures.find_where(departure => departure.id == id) else return
  spec ahead = @departures[..position].filter(departure => departure.has_waited)
  spec behind = @departures[position + 1..].filter(departure => departure.has_waited)
  spec removed = @departures[position]
  prove @waited() == ahead + (if removed.has_waited { [removed] } else { [] }) + behind
  @total_micros -= @departures.remove(position).length.micros()
  prove if removed.has_waited { @waited() == (old self).waited().without(ahead.size) }
}

pub fn Schedule.remove_all(edit self, ids: [PacketId]) {
  claim @waited() == (old self).left_by(ids)
  claim every id: PacketId {
    @get(id) == if ids.has(id) { none } else { (old self).get(id) }
  }

  for done, id in ids {
    invariant @departures
      == (old @departures).filter(departure => not ids[..done].has(departure.id))
    invariant every other: PacketId {
      @get(other) == if ids[..done].has(other) { none } else { (old self).get(other) }
    }

    proof filtered_again(old @departures, ids[..done], id)
    prove ids[..done + 1] == ids[..done] + [id]
    @remove(id)
  }

  proof filtered_to_waited(old @departures, ids)
}

pub fn Schedule.first(self) -> PacketId? { @departures.first()?.id }

pub fn Schedule.all_that_waited(self) -> List<PacketId> {
  claim every id: PacketId {
    result.has(id) == (@get(id) is some(departure) and departure.has_waited)
  }

  @departures.filter(departure => departure.has_waited).map(departure => departure.id)
}

pub fn Schedule.first_that_waited(self) -> PacketId? {
  @departures.first_where(departure => departure.has_waited)?.id
}

// The packets can all go after this frame, with none later than `late`.
pub spec fn can_follow(
  departures: [Departure],
  frame: Burst,
  airtime: Airtime,
  late: Duration,
) -> Bool {
  past = airtime.history + [frame]
  can_go(departures, past, airtime.allowance, micros(frame.start), late.micros())
}

// The clock wouldn't run out first.
spec fn Schedule.can_be_late_by(self, late: Duration) -> Bool {
  every departure in @departures { departure.limit + late < MonotonicTime.distant_future() }
}

// Returns how late the latest of the chosen packets would be, if they followed a frame that starts
// now and takes `ahead`.
fn Schedule.lateness(
  self,
  ahead: Duration,
  airtime: Airtime,
  now: MonotonicTime,
  is_chosen: fn(Departure) -> Bool,
) -> Duration {
  require ahead >= 0s
  claim result >= 0s
  claim result == 0s or any departure in @departures { is_chosen(departure) }
  claim every departure in @departures {
    if result == 0s and is_chosen(departure) { now + ahead <= departure.limit }
  }

  spec chosen = @departures.filter(departure => is_chosen(departure))
  spec frame = Burst { start: now, length: ahead }
  claim if @can_be_late_by(result) { can_follow(chosen, frame, airtime, result) }

  // This runs for every frame that's heard, so it skips any packet that would be on time even last.
  total = ahead + @total_micros * 1us
  all_done = if airtime.has_room_for(total, now) {
    now + total
  } else {
    MonotonicTime.distant_future()
  }

  at_risk = @departures.partition_point(departure => departure.limit < all_done)
  pressed = @departures[..at_risk].filter(departure => is_chosen(departure))

  starts = airtime.forecast([ahead] + pressed.map(departure => departure.length), now)
  var latest = 0s
  for i, departure in pressed {
    invariant latest > 0s or every done in pressed[..i] { now + ahead <= done.limit }
    invariant every j in 0..i { starts[j + 1] - pressed[j].limit <= latest }

    latest = max(latest, starts[i + 1] - departure.limit)
  }

  prove chosen == pressed + @departures[at_risk..].filter(departure => is_chosen(departure))
  prove every i in pressed.size..chosen.size {
    chosen[i].limit >= all_done and @departures.has(chosen[i])
  }

  prove 0 <= plan.total(lengths_of(chosen)) <= @total_micros
  prove if @can_be_late_by(latest) { can_follow(chosen, frame, airtime, latest) } by {
    if all_done == MonotonicTime.distant_future() {
      by_forecast(chosen, frame, airtime, latest, starts)
    } else {
      by_room(chosen, frame, airtime, latest, starts, pressed, total)
    }
  }

  latest
}

// Returns when the first packet has to leave, for the others to follow by their limits. Past frames
// play no part, since leaving sooner wouldn't bring their airtime back sooner.
pub fn Schedule.leave_by(self, allowance: Allowance) -> MonotonicTime {
  claim every now: MonotonicTime {
    if now < result and @is_within_reach(now) {
      can_go(@departures, [], allowance, micros(result), 0)
    }
  }

  first = @departures.first() else return MonotonicTime.distant_future()
  late = @lateness(0s, Airtime.new(allowance), first.limit, _ => true)
  proof @can_start_sooner(Airtime.new(allowance), first.limit, late)
  first.limit - late
}

// The clock doesn't run out just after the last limit. It has thousands of years to go.
pub fn Schedule.is_within_reach(self, now: MonotonicTime) -> Bool {
  last = @departures.last() else return true
  last.limit - now < MonotonicTime.distant_future() - last.limit
}

// As `wait` leaves it.
pub spec fn Schedule.is_waiting(self, now: MonotonicTime) -> Bool {
  @is_within_reach(now) and every departure in @departures { departure.has_waited }
}

// Returns false if a packet has to leave now.
pub fn Schedule.may_wait(self, airtime: Airtime, now: MonotonicTime) -> Bool {
  claim if result {
    can_follow(@departures, Burst { start: now + 1us, length: 0s }, airtime, 0s)
  } else {
    @departures.size > 0
  }

  @lateness(0s, airtime, now + 1us, _ => true) == 0s
}

// From now on, all the packets count as having waited.
pub fn Schedule.wait(edit self, airtime: Airtime, now: MonotonicTime) {
  require @is_within_reach(now)
  proved require can_follow(@departures, Burst { start: now + 1us, length: 0s }, airtime, 0s)
  claim @is_waiting(now)
  claim can_go(@departures, airtime.history, airtime.allowance, micros(now), 0)
  claim every id: PacketId {
    @get(id) == (old self).get(id).map(departure => Departure { ..departure, has_waited: true })
  }

  for edit departure in @departures { departure.has_waited = true }
  proof can_wait(old @departures, @departures, airtime, now)
}

// Each packet that has waited is either in the frame, or within its limit when the frame ends.
pub spec fn Schedule.is_cleared_by(self, carried: [PacketId], end: MonotonicTime) -> Bool {
  every departure in @departures {
    if departure.has_waited { carried.has(departure.id) or end <= departure.limit }
  }
}

// Says whether a frame can start now, and all the packets that have waited, apart from those that
// it carries, still follow by their limits.
pub fn Schedule.has_room_for(
  self,
  carried: [PacketId],
  length: Duration,
  airtime: Airtime,
  now: MonotonicTime,
) -> Bool {
  require length >= 0s
  claim if result { @is_cleared_by(carried, now + length) }
  claim if result {
    can_follow(@left_by(carried), Burst { start: now, length }, airtime, 0s)
  }

  claim result or @first_that_waited() is some(id) and @get(id) is not none

  @lateness(length, airtime, now, other => other.has_waited and not carried.has(other.id)) == 0s
}

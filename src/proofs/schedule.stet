// Why the schedule's answers amount to plans, and how its edits change those that have waited.
part of schedule

// These starts were forecast for the frame and then the packets, and none is later than `late`.
spec fn is_forecast(
  starts: [MonotonicTime],
  departures: [Departure],
  frame: Burst,
  airtime: Airtime,
  late: Duration,
) -> Bool {
  lengths = [frame.length] + lengths_of(departures)
  starts.size == departures.size + 1
    and every start in starts { start >= frame.start }
    and every i, departure in departures {
      micros(starts[i + 1]) <= micros(departure.limit) + late.micros()
        and micros(starts[i + 1]) >= micros(frame.start) + plan.total(lengths[..i + 1])
        and Plan.of(starts).lets_start(i + 1, lengths, airtime.history, airtime.allowance)
    }
}

proof fn by_forecast(
  chosen: [Departure],
  frame: Burst,
  airtime: Airtime,
  late: Duration,
  starts: [MonotonicTime],
) {
  require is_forecast(starts, chosen, frame, airtime, late)
  claim can_follow(chosen, frame, airtime, late)

  plan.as_forecast(
    chosen,
    airtime.history,
    airtime.allowance,
    late.micros(),
    frame,
    Plan.of(starts),
  )
}

// If the allowance has room for them all, those after the pressed ones would be on time even last.
proof fn by_room(
  chosen: [Departure],
  frame: Burst,
  airtime: Airtime,
  late: Duration,
  starts: [MonotonicTime],
  pressed: [Departure],
  room: Duration,
) {
  require late >= 0s,
    pressed.is_prefix_of(chosen),
    is_forecast(starts, pressed, frame, airtime, late)
  require airtime.allowance.has_room_after(room.micros())
  require airtime.allowance.is_rested(airtime.history, room.micros(), micros(frame.start))
  require frame.length.micros() + plan.total(lengths_of(chosen)) <= room.micros()
  require every i in pressed.size..chosen.size {
    micros(frame.start) + room.micros() <= micros(chosen[i].limit)
  }

  claim can_follow(chosen, frame, airtime, late)

  lengths = lengths_of(chosen)
  prove every i in 0..pressed.size {
    plan.total(([frame.length] + lengths_of(pressed))[..i + 1])
      == frame.length.micros() + plan.total(lengths[..i])
  }

  plan.back_to_back(chosen, airtime.history, airtime.allowance, late.micros(), frame, room.micros())
}

// With no past frames, a plan that's late can just be moved earlier.
proof fn Schedule.can_start_sooner(self, unused: Airtime, start: MonotonicTime, late: Duration) {
  require unused.history == []

  spec nothing = Burst { start, length: 0s }
  claim if can_follow(@departures, nothing, unused, late) {
    can_go(@departures, [], unused.allowance, micros(start) - late.micros(), 0)
  }

  if can_follow(@departures, nothing, unused, late) {
    plan.moved(@departures, [], unused.allowance, micros(start), late.micros(), -late.micros())
  }
}

proof fn can_wait(
  departures: [Departure],
  marked: [Departure],
  airtime: Airtime,
  now: MonotonicTime,
) {
  spec nothing = Burst { start: now + 1us, length: 0s }

  require can_follow(departures, nothing, airtime, 0s), marked.size == departures.size
  require every i, departure in departures {
    marked[i] == Departure { ..departure, has_waited: true }
  }

  claim can_go(marked, airtime.history, airtime.allowance, micros(now), 0)

  (past, allowance) = (airtime.history, airtime.allowance)
  plan.relabeled(departures, past, allowance, micros(now), 0, marked)
}

proof fn filtered_again(departures: [Departure], ids: [PacketId], id: PacketId) {
  claim departures
      .filter(departure => not ids.has(departure.id))
      .filter(departure => departure.id != id)
    == departures.filter(departure => not (ids + [id]).has(departure.id))
}

proof fn filtered_to_waited(departures: [Departure], ids: [PacketId]) {
  claim departures
      .filter(departure => not ids.has(departure.id))
      .filter(departure => departure.has_waited)
    == departures.filter(other => other.has_waited and not ids.has(other.id))
}

pub proof fn Schedule.after_first(self, id: PacketId) {
  require @first_that_waited() == id
  claim @waited().size > 0 and @get(id) == @waited()[0] and @left_by([id]) == @waited()[1..]

  if @departures.find_where(departure => departure.has_waited) is some(first) {
    prove @departures == @departures[..first] + [@departures[first]] + @departures[first + 1..]
    prove @departures[..first].filter(departure => departure.has_waited) == []
    prove @departures[..first].filter(other => other.has_waited and not [id].has(other.id)) == []
    prove @departures[first + 1..].filter(departure => departure.has_waited)
      == @departures[first + 1..].filter(other => other.has_waited and not [id].has(other.id))
  }
}

// A frame leaves no more packets that have waited than there were, and fewer if it has the first.
pub proof fn Schedule.leaves_fewer(self, carried: [PacketId]) {
  claim @left_by(carried).size <= @waited().size
  claim if @first_that_waited() is some(id) and carried.has(id) {
    @left_by(carried).size < @waited().size
  }
}

// What it means for frames to have a place on the radio and in the allowance. This is only for
// proofs, and counts in microseconds.
//
// A plan gives each frame a start, which needn't be the earliest. So it stays good when one of its
// frames is left out or goes early, which would be hard to show of a forecast.
import ./airtime { Allowance, Burst, micros, total_length }
import ./schedule { Departure }

pub spec data Plan { starts: List<Int> }

pub spec fn total(lengths: [Duration]) -> Int { lengths.sum(length => length.micros()) }

// The frame at `i` can start when it's planned to, after the past bursts and the frames before it.
pub spec fn Plan.lets_start(
  self,
  i: Int,
  lengths: [Duration],
  past: [Burst],
  allowance: Allowance,
) -> Bool {
  0 <= i < @starts.size
    and i < lengths.size
    and allowance.is_rested(past, total(lengths[..i]), @starts[i])
    and every j in 0..i {
      @starts[j] + lengths[j].micros() <= @starts[i]
        and (allowance.has_room_after(total(lengths[..i]) - total(lengths[..j]))
          or @starts[j] + lengths[j].micros() + allowance.period.micros() <= @starts[i])
    }
}

pub spec fn Plan.of(starts: [MonotonicTime]) -> Plan {
  claim result.starts.size == starts.size
  claim every i in 0..starts.size { result.starts[i] == micros(starts[i]) }

  Plan { starts: starts.map(start => micros(start)) }
}

pub spec fn lengths_of(departures: [Departure]) -> [Duration] {
  departures.map(departure => departure.length)
}

// The plan sends the packets alone and in order, from `from` on, and none over `slack` late.
pub spec fn Plan.serves(
  self,
  departures: [Departure],
  past: [Burst],
  allowance: Allowance,
  from: Int,
  slack: Int,
) -> Bool {
  @starts.size == departures.size and every i in 0..departures.size {
    from <= @starts[i] <= micros(departures[i].limit) + slack
      and @lets_start(i, lengths_of(departures), past, allowance)
  }
}

// There's such a plan.
pub spec fn can_go(
  departures: [Departure],
  past: [Burst],
  allowance: Allowance,
  from: Int,
  slack: Int,
) -> Bool {
  opaque
  any plan: Plan { plan.serves(departures, past, allowance, from, slack) }
}

proof fn with_plan(
  plan: Plan,
  departures: [Departure],
  past: [Burst],
  allowance: Allowance,
  from: Int,
  slack: Int,
) {
  require plan.serves(departures, past, allowance, from, slack)
  claim can_go(departures, past, allowance, from, slack)
}

// No packet's time has run out yet.
pub proof fn none_is_late(
  departures: [Departure],
  past: [Burst],
  allowance: Allowance,
  from: Int,
  slack: Int,
) {
  require can_go(departures, past, allowance, from, slack)
  claim every departure in departures { from <= micros(departure.limit) + slack }
}

// A plan can be put off, and is then late by that much more. With no past, it can move either way.
pub proof fn moved(
  departures: [Departure],
  past: [Burst],
  allowance: Allowance,
  from: Int,
  slack: Int,
  delay: Int,
) {
  require can_go(departures, past, allowance, from, slack), delay >= 0 or past.size == 0
  claim can_go(departures, past, allowance, from + delay, slack + delay)

  prove every plan: Plan {
    if plan.serves(departures, past, allowance, from, slack) {
      can_go(departures, past, allowance, from + delay, slack + delay)
    }
  } by {
    with_plan(
      Plan { starts: plan.starts.map(start => start + delay) },
      departures,
      past,
      allowance,
      from + delay,
      slack + delay,
    )
  }
}

// A plan can't start before the radio has rested.
pub proof fn from_rest(
  departures: [Departure],
  past: [Burst],
  allowance: Allowance,
  from: Int,
  slack: Int,
  later: Int,
) {
  require can_go(departures, past, allowance, from, slack),
    not allowance.is_rested(past, 0, later - 1)
  claim can_go(departures, past, allowance, later, slack)
}

// A plan stays good when one of its packets is left out.
pub proof fn without_one(
  departures: [Departure],
  past: [Burst],
  allowance: Allowance,
  from: Int,
  slack: Int,
  gone: Int,
) {
  require can_go(departures, past, allowance, from, slack), 0 <= gone < departures.size
  claim can_go(departures.without(gone), past, allowance, from, slack)

  before = lengths_of(departures)
  after = lengths_of(departures.without(gone))
  prove after == before.without(gone)
  prove every i in 0..after.size {
    total(after[..i])
      == if i < gone { total(before[..i]) } else { total(before[..i + 1]) - before[gone].micros() }
  }

  prove every plan: Plan {
    if plan.serves(departures, past, allowance, from, slack) {
      can_go(departures.without(gone), past, allowance, from, slack)
    }
  } by {
    with_plan(
      Plan { starts: plan.starts.without(gone) },
      departures.without(gone),
      past,
      allowance,
      from,
      slack,
    )
  }
}

// The first frame can start sooner or later than was planned, if it ends within the time set aside.
pub proof fn first_sent(
  departures: [Departure],
  past: [Burst],
  allowance: Allowance,
  from: Int,
  slack: Int,
  sent: Burst,
) {
  require can_go(departures, past, allowance, from, slack), departures.size > 0
  require sent.length <= departures[0].length and sent.end() <= from + departures[0].length.micros()
  claim can_go(departures[1..], past + [sent], allowance, micros(sent.start), slack)

  prove lengths_of(departures[1..]) == lengths_of(departures)[1..]
  prove every plan: Plan {
    if plan.serves(departures, past, allowance, from, slack) {
      can_go(departures[1..], past + [sent], allowance, micros(sent.start), slack)
    }
  } by {
    rest = Plan { starts: plan.starts[1..] }
    prove every i in 0..departures.size - 1 {
      rest.lets_start(i, lengths_of(departures)[1..], past + [sent], allowance)
    } by {
      follows_first(plan, i, lengths_of(departures), past, allowance, sent)
    }
  }
}

proof fn follows_first(
  plan: Plan,
  i: Int,
  lengths: [Duration],
  past: [Burst],
  allowance: Allowance,
  sent: Burst,
) {
  require i >= 0 and plan.lets_start(i + 1, lengths, past, allowance)
  require sent.length <= lengths[0] and sent.end() <= plan.starts[0] + lengths[0].micros()
  claim Plan { starts: plan.starts[1..] }.lets_start(i, lengths[1..], past + [sent], allowance)
}

// One plan allows for the past and another starts late. Taking the later start of each does both.
pub proof fn combined(
  departures: [Departure],
  past: [Burst],
  allowance: Allowance,
  from: Int,
  slack: Int,
  later: Int,
) {
  require can_go(departures, past, allowance, from, slack),
    can_go(departures, [], allowance, later, 0),
    slack >= 0
  claim can_go(departures, past, allowance, later, slack)

  prove every a: Plan, b: Plan {
    if a.serves(departures, past, allowance, from, slack)
        and b.serves(departures, [], allowance, later, 0) {
      can_go(departures, past, allowance, later, slack)
    }
  } by {
    starts = range_list(0, departures.size).map(i => max(a.starts[i], b.starts[i]))
    with_plan(Plan { starts }, departures, past, allowance, later, slack)
  }
}

// With room for them all, they can follow a frame back to back.
pub proof fn back_to_back(
  departures: [Departure],
  past: [Burst],
  allowance: Allowance,
  slack: Int,
  ahead: Burst,
  room: Int,
) {
  require allowance.has_room_after(room), allowance.is_rested(past, room, micros(ahead.start))
  require ahead.length.micros() + total(lengths_of(departures)) <= room
  require every i, departure in departures {
    ahead.end() + total(lengths_of(departures)[..i]) <= micros(departure.limit) + slack
  }

  claim can_go(departures, past + [ahead], allowance, micros(ahead.start), slack)

  lengths = lengths_of(departures)
  prove every i in 0..lengths.size { 0 <= total(lengths[..i]) <= total(lengths) }

  starts = range_list(0, lengths.size).map(i => ahead.end() + total(lengths[..i]))
  with_plan(Plan { starts }, departures, past + [ahead], allowance, micros(ahead.start), slack)
}

// A forecast for a frame and then the packets is a plan for those.
pub proof fn as_forecast(
  departures: [Departure],
  past: [Burst],
  allowance: Allowance,
  slack: Int,
  ahead: Burst,
  forecast: Plan,
) {
  require forecast.starts.size == departures.size + 1
  require every start in forecast.starts { start >= micros(ahead.start) }
  require every i, departure in departures {
    forecast.starts[i + 1] <= micros(departure.limit) + slack
      and forecast.lets_start(i + 1, [ahead.length] + lengths_of(departures), past, allowance)
  }

  claim can_go(departures, past + [ahead], allowance, micros(ahead.start), slack)

  lengths = [ahead.length] + lengths_of(departures)
  rest = Plan { starts: forecast.starts[1..] }
  prove every i in 0..departures.size {
    rest.lets_start(i, lengths[1..], past + [ahead], allowance)
  }
}

// Only the packets' limits and lengths matter.
pub proof fn relabeled(
  departures: [Departure],
  past: [Burst],
  allowance: Allowance,
  from: Int,
  slack: Int,
  others: [Departure],
) {
  require can_go(departures, past, allowance, from, slack), others.size == departures.size
  require every i, other in others {
    other.limit == departures[i].limit and other.length == departures[i].length
  }

  claim can_go(others, past, allowance, from, slack)

  prove lengths_of(others) == lengths_of(departures)
}

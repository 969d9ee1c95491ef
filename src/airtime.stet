// Decides when the relay may next transmit.
//
// The radio is free only when the allowance has room for the largest frame. So whether a packet can
// leave never depends on its partners. If the smallest frame that fitted were sent at once, a relay
// that's short of airtime would never have room for a mix, just when mixing matters most.
import ./plan { Plan, total }
import ./wire { max_frame_bytes }

pub type BitRate = Int where 300 <= it <= 1_000_000_000
pub type FrameSize = Int where 0 <= it <= max_frame_bytes

// The relay may transmit for `airtime` in any `period`.
pub data Allowance { airtime: Duration, period: Duration, bit_rate: BitRate }
  where time_on_air(max_frame_bytes, bit_rate) <= airtime <= period

// With more than this used, the largest frame wouldn't fit.
fn Allowance.most_used(self) -> Duration { @airtime - time_on_air(max_frame_bytes, @bit_rate) }

// This rounds up, so that the allowance isn't overspent.
pub fn time_on_air(size: FrameSize, bit_rate: BitRate) -> Duration {
  claim 0s <= result <= 1m
  claim result.micros() * bit_rate >= size * 8 * 1_000_000
  claim (result.micros() - 1) * bit_rate < size * 8 * 1_000_000

  (size * 8 * 1_000_000).ceil_div(bit_rate) * 1us
}

pub data Burst { start: MonotonicTime, length: Duration } where length >= 0s

// Claims count in microseconds, since arithmetic on times is clamped.
pub spec fn micros(time: MonotonicTime) -> Int { (time - MonotonicTime.distant_past()).micros() }

pub spec fn Burst.end(self) -> Int { micros(@start) + @length.micros() }

// A burst counts in full if any of it is in the period that begins at `from`.
spec fn Burst.charge(self, from: Int, period: Duration) -> Int {
  if @end() > from and micros(@start) <= from + period.micros() { @length.micros() } else { 0 }
}

pub spec fn total_length(bursts: [Burst]) -> Int { bursts.sum(burst => burst.length.micros()) }

spec fn are_past(bursts: [Burst], period: Duration, time: MonotonicTime) -> Bool {
  time == MonotonicTime.distant_future()
    or every burst in bursts { burst.end() + period.micros() <= micros(time) }
}

spec fn charged(bursts: [Burst], from: Int, period: Duration) -> Int {
  bursts.sum(burst => burst.charge(from, period))
}

pub spec fn Allowance.has_room_after(self, used: Int) -> Bool {
  used + time_on_air(max_frame_bytes, @bit_rate).micros() <= @airtime.micros()
}

// The bursts have ended by this time, and those of the last period leave room for the largest
// frame, even after `more` microseconds of later bursts.
pub spec fn Allowance.is_rested(self, bursts: [Burst], more: Int, time: Int) -> Bool {
  every k in 0..bursts.size {
    bursts[k].end() <= time
      and (@has_room_after(total_length(bursts[k..]) + more)
        or bursts[k].end() + @period.micros() <= time)
  }
}

pub type Airtime {
  pub readonly allowance: Allowance,
  pub readonly free_at: MonotonicTime = MonotonicTime.distant_past(),
  recent: Deque<Burst> = Deque(),  // These may be within a period of the next burst.
  used: Duration = 0s,
  pub readonly history: ProofOnly<List<Burst>> = proof_only([]),
  pub readonly earlier: ProofOnly<List<Burst>> = proof_only([]),  // the history of earlier runs
}
  // No period, wherever it starts, has more transmission in it than is allowed. If earlier runs had
  // a larger allowance and used it, this run adds nothing to that.
  claim every from: Int { charged(@history, from, @allowance.period) <= @limit(from) }

  // The radio is free as soon as its frame has ended and the largest would fit, and no sooner.
  claim every time: MonotonicTime {
    time == MonotonicTime.distant_future()
      or (time >= @free_at) == @allowance.is_rested(@history, 0, micros(time))
  }

  claim @free_at == MonotonicTime.distant_future()
    or (@used.micros() <= micros(@free_at)
      and every burst in @history { burst.end() <= micros(@free_at) })
  claim @recent.size <= @history.size
    and every i in 0..@recent.size { @recent[i] == @history[@history.size - @recent.size + i] }
    and @used.micros() == total_length(@history[@history.size - @recent.size..])
    and are_past(@history[..@history.size - @recent.size], @allowance.period, @free_at)
  claim 0s <= @used <= @allowance.most_used()

spec fn Airtime.limit(self, from: Int) -> Int {
  max(@allowance.airtime.micros(), charged(@earlier, from, @allowance.period))
}

pub fn Airtime.new(allowance: Allowance) -> Airtime { Airtime { allowance } }

// Carries on from the bursts of earlier runs, which are in the order that they went.
pub fn Airtime.resume(allowance: Allowance, earlier: [Burst]) -> Airtime {
  claim result.allowance == allowance and result.history == earlier and result.earlier == earlier

  var airtime = Airtime { allowance, earlier: proof_only(earlier) }
  for burst in earlier { airtime.book(burst) }
  airtime
}

pub fn Airtime.is_free(self, now: MonotonicTime) -> Bool { now >= @free_at }

// Accounts for a frame that starts now, and returns the time that it takes.
pub fn Airtime.spend(edit self, size: FrameSize, now: MonotonicTime) -> Duration {
  require @is_free(now), now < MonotonicTime.distant_future()
  claim result == time_on_air(size, @allowance.bit_rate)
  claim @history == old @history + [Burst { start: now, length: result }]

  burst = Burst { start: now, length: time_on_air(size, @allowance.bit_rate) }
  prove every from: Int {
    charged(@history + [burst], from, @allowance.period) <= @limit(from)
  } by {
    burst_fits(self, burst, from)
  }

  @book(burst)
  burst.length
}

fn Airtime.book(edit self, burst: Burst) {
  // The clock has thousands of years on each side.
  require MonotonicTime.distant_past() + @used <= burst.start
  require burst.start + burst.length < MonotonicTime.distant_future()
  proved require every from: Int {
    charged(@history + [burst], from, @allowance.period) <= @limit(from)
  }

  claim @history == old @history + [burst]

  @history = proof_only(@history + [burst])
  @recent.push_back(burst)
  @used += burst.length
  @free_at = max(@free_at, burst.start + burst.length)

  while @used > @allowance.most_used() {
    invariant every i in 0..@recent.size {
      @recent[i] == @history[@history.size - @recent.size + i]
    }

    invariant @used.micros() == total_length(@history[@history.size - @recent.size..])
    invariant are_past(@history[..@history.size - @recent.size], @allowance.period, @free_at)

    invariant every time: MonotonicTime {
      if @allowance.is_rested(@history, 0, micros(time)) { @free_at <= time }
    }

    oldest = @recent.pop_front() else panic("the time used is that of the recent bursts")
    @used -= oldest.length
    @free_at = max(@free_at, oldest.start + oldest.length + @allowance.period)
  }
}

// Says whether the radio could transmit for this long from `now`, without waiting for the
// allowance.
pub fn Airtime.has_room_for(self, length: Duration, now: MonotonicTime) -> Bool {
  claim if result and length >= 0s and now + length < MonotonicTime.distant_future() {
    @allowance.has_room_after(length.micros())
      and @allowance.is_rested(@history, length.micros(), micros(now))
  }

  spec older = @history.size - @recent.size
  spec is_exact = @is_free(now) and length >= 0s and now + length < MonotonicTime.distant_future()
  var excess = @used + length - @allowance.most_used()
  for done, burst in @recent {
    invariant if is_exact {
      excess.micros()
          == total_length(@history[older + done..])
            + length.micros()
            - @allowance.most_used().micros()
        and are_past(@history[..older + done], @allowance.period, now)
    }

    if excess <= 0s or burst.start + burst.length + @allowance.period > now { break }
    excess -= burst.length
  }

  @is_free(now) and excess <= 0s
}

// Returns when frames of these lengths would start, if each went as soon as it could from `now` on.
// It reads the recent bursts in place, since a fast radio has too many to copy and call `spend` on.
pub fn Airtime.forecast(self, lengths: [Duration], now: MonotonicTime) -> List<MonotonicTime> {
  require every length in lengths { length >= 0s }
  claim result.size == lengths.size

  // Each frame starts after those before it have ended.
  claim every i in 0..result.size, j in i + 1..result.size { result[i] + lengths[i] <= result[j] }
  claim every start in result { start >= now }

  // Each has a place on the radio and in the allowance, unless the clock runs out first.
  claim every i, start in result {
    start == MonotonicTime.distant_future()
      or (Plan.of(result).lets_start(i, lengths, @history, @allowance)
        and micros(start) >= micros(now) + total(lengths[..i]))
  }

  most_used = @allowance.most_used()
  spec older = @history.size - @recent.size
  var starts = List<MonotonicTime>(), free_at = max(now, @free_at), used = @used, expired = 0
  for done, length in lengths {
    invariant starts.size == done and free_at >= now and every start in starts { start >= now }
    invariant used <= most_used and free_at >= @free_at and expired >= 0
    invariant free_at == MonotonicTime.distant_future()
      or (@is_forecast(starts, lengths, expired, used, free_at)
        and micros(free_at) >= micros(now) + total(lengths[..done]))
    invariant every i, start in starts {
      start == MonotonicTime.distant_future()
        or (Plan.of(starts).lets_start(i, lengths, @history, @allowance)
          and micros(start) >= micros(now) + total(lengths[..i]))
    }

    starts.push(free_at)
    prove free_at == MonotonicTime.distant_future()
      or Plan.of(starts).lets_start(done, lengths, @history, @allowance)
    used += length
    free_at += length

    spec end = free_at
    while used > most_used {
      invariant free_at >= end and expired >= 0
      invariant free_at == MonotonicTime.distant_future()
        or @is_forecast(starts, lengths, expired, used, free_at)

      planned = expired - @recent.size
      oldest = @recent.get(expired) else Burst { start: starts[planned], length: lengths[planned] }
      expired += 1
      used -= oldest.length
      free_at = max(free_at, oldest.start + oldest.length + @allowance.period)
    }
  }

  starts
}

// The state of a forecast. Of the recent bursts and then the planned ones, the first `expired` are
// over a period old by `free_at`, and the others add up to `used`.
spec fn Airtime.is_forecast(
  self,
  starts: [MonotonicTime],
  lengths: [Duration],
  expired: Int,
  used: Duration,
  free_at: MonotonicTime,
) -> Bool {
  past = @history.size - max(@recent.size - expired, 0)
  planned = max(expired - @recent.size, 0)
  0 <= past <= @history.size
    and planned <= starts.size <= lengths.size
    and used.micros()
      == total_length(@history[past..]) + total(lengths[..starts.size]) - total(lengths[..planned])
    and used.micros() <= micros(free_at)
    and every k, burst in @history {
      burst.end() + (if k < past { @allowance.period.micros() } else { 0 }) <= micros(free_at)
    }
    and every j, start in starts {
      micros(start)
          + lengths[j].micros()
          + (if j < planned { @allowance.period.micros() } else { 0 })
        <= micros(free_at)
    }
}

// A period that a new burst touches can only have recent bursts in it, and those leave room.
proof fn burst_fits(airtime: Airtime, burst: Burst, from: Int) {
  require airtime.free_at <= burst.start < MonotonicTime.distant_future()
  require airtime.used.micros() + burst.length.micros() <= airtime.allowance.airtime.micros()
  claim charged(airtime.history + [burst], from, airtime.allowance.period) <= airtime.limit(from)

  period = airtime.allowance.period
  past = airtime.history[..airtime.history.size - airtime.recent.size]
  if burst.charge(from, period) > 0 {
    // The older bursts ended before this period began.
    prove charged(past, from, period) <= 0
  }
}

// When the relay has to act again, and why the packets that have waited are then in time.
part of relay

// For claims: when the relay asked to be woken, and by how much its wakes have overrun the margin
// in all since it last chose to wait.
pub spec data Wakes { asked: MonotonicTime, late_micros: Int }

pub spec fn Wakes.late_micros_at(self, now: MonotonicTime, margin: Margin) -> Int {
  @late_micros + max(micros(now) - micros(@asked) - margin.micros(), 0)
}

// As `transmit` leaves it: the radio isn't free, or else all the new packets are waiting.
pub spec fn Relay.has_acted_at(self, now: MonotonicTime) -> Bool {
  @wakes.asked == now and (not @airtime.is_free(now) or @schedule.is_waiting(now))
}

// After `transmit`, returns when to call it again if no frame is heard first. Only `wakes` changes.
pub fn Relay.next_wake(edit self, now: MonotonicTime) -> MonotonicTime {
  // The relay never sleeps through the end of a packet's wait, unless it can't transmit then.
  claim every _, queue in @queues.by_destination {
    every waiting in queue {
      waiting.standing is :held or result <= max(waiting.due, @airtime.free_at)
    }
  }

  // Nor does it sleep through the time for its call sign.
  claim @policy.identity is none or result <= max(@call_sign_due, @airtime.free_at)

  // It's back as soon as the radio is, so that no packet waits without being marked.
  claim if not @airtime.is_free(now) { result == @airtime.free_at }

  // That's early enough for all the packets that have waited, since Relay claims that they
  // `can_go` from the time in `wakes.asked`.
  claim if (old self).has_acted_at(now) { @wakes.asked == max(now, result) }
  claim @wakes.late_micros == old @wakes.late_micros
  claim identical(self, Relay { ..old self, wakes: @wakes })

  wake = @wake_time(now)
  @wakes =
    proof_only(if @has_acted_at(now) { Wakes { ..@wakes, asked: max(now, wake) } } else { @wakes })
  wake
}

fn Relay.wake_time(self, now: MonotonicTime) -> MonotonicTime {
  claim if @has_acted_at(now) { @is_on_course(max(now, result), @wakes.late_micros) }

  proof @may_sleep_while_busy(now)
  if not @airtime.is_free(now) { return @airtime.free_at }
  leave_by = @schedule.leave_by(@airtime.allowance)
  next = @queues.most_urgent(waiting => waiting.standing is not :held)
  var wake = min(next?.due else leave_by, leave_by)
  if @policy.identity is not none { wake = min(wake, @call_sign_due) }
  proof @may_sleep_while_waiting(now, wake, leave_by)
  wake
}

// A packet that has waited is never past its limit while it's yet to go, and so when it starts, by
// more than the relay's wakes have overrun the margin. If none has, it isn't late at all.
pub proof fn Relay.keeps_limits(self, id: PacketId, now: MonotonicTime) {
  require @schedule.get(id) is some(departure) and departure.has_waited
  claim @queues.get(id) is some(waiting)
    and micros(now) <= micros(waiting.due) + @wakes.late_micros_at(now, @policy.wake_margin)

  @woken_at(now)
  plan.none_is_late(
    @schedule.waited(),
    @airtime.history,
    @airtime.allowance,
    micros(now - @policy.wake_margin),
    @wakes.late_micros_at(now, @policy.wake_margin),
  )
}

// Why each thing that the relay does leaves it a plan for the packets that have waited.
part of relay

// They can all go from `from` on, and none be later than this.
spec fn Relay.is_on_course(self, from: MonotonicTime, late_micros: Int) -> Bool {
  can_go(@schedule.waited(), @airtime.history, @airtime.allowance, micros(from), late_micros)
}

spec fn Relay.can_follow(self, carried: [PacketId], frame: Burst, late_micros: Int) -> Bool {
  past = @airtime.history + [frame]
  can_go(@schedule.left_by(carried), past, @airtime.allowance, micros(frame.start), late_micros)
}

// They can still go in time after a frame with this group and these notices.
spec fn Relay.is_harmless(
  self,
  group: [Waiting],
  notices: NoticeBytes,
  now: MonotonicTime,
) -> Bool {
  if group.size > max_labels { return false }
  frame = Burst { start: now, length: @length_of(group, notices) }
  @can_follow(group.map(waiting => waiting.packet.id), frame, @wakes.late_micros)
}

proof fn Relay.slack_is_harmless(self, carried: [PacketId], frame: Burst) {
  claim if @can_follow(carried, frame, 0) { @can_follow(carried, frame, @wakes.late_micros) }
}

// A wake that overruns the margin puts the whole plan off.
proof fn Relay.woken_at(self, now: MonotonicTime) {
  claim @is_on_course(now - @policy.wake_margin, @wakes.late_micros_at(now, @policy.wake_margin))

  (waited, past, allowance) = (@schedule.waited(), @airtime.history, @airtime.allowance)
  (asked, late) = (micros(@wakes.asked), @wakes.late_micros)
  delay = @wakes.late_micros_at(now, @policy.wake_margin) - late
  plan.moved(waited, past, allowance, asked, late, delay)
}

// An acknowledgment may take any packet out of the plan.
proof fn Relay.any_may_leave(self) {
  spec (waited, past, allowance) = (@schedule.waited(), @airtime.history, @airtime.allowance)
  spec (asked, late) = (micros(@wakes.asked), @wakes.late_micros)
  claim every gone in 0..waited.size {
    can_go(waited.without(gone), past, allowance, asked, late)
  } by {
    plan.without_one(waited, past, allowance, asked, late, gone)
  }
}

// The first packet that has waited is the first in the plan, so it can always go alone.
proof fn Relay.first_may_go(
  self,
  group: [Waiting],
  heard_until: MonotonicTime,
  now: MonotonicTime,
) {
  require @wakes.asked == now - @policy.wake_margin and @may_send(group, heard_until, now)
  claim if group.size == 1 and @schedule.first_that_waited() == group[0].packet.id {
    @is_harmless(group, 0, now)
  }

  if group.size == 1 and @schedule.first_that_waited() == group[0].packet.id {
    (waited, past, allowance) = (@schedule.waited(), @airtime.history, @airtime.allowance)
    frame = Burst { start: now, length: time_alone(group[0].packet, allowance) }
    @schedule.after_first(group[0].packet.id)
    plan.first_sent(waited, past, allowance, micros(@wakes.asked), @wakes.late_micros, frame)
  }
}

proof fn Relay.may_sleep_while_busy(self, now: MonotonicTime) {
  claim @airtime.is_free(now) or @is_on_course(@airtime.free_at, @wakes.late_micros)

  (waited, past, allowance) = (@schedule.waited(), @airtime.history, @airtime.allowance)
  (asked, late) = (micros(@wakes.asked), @wakes.late_micros)
  if not @airtime.is_free(now) {
    prove not allowance.is_rested(past, 0, micros(@airtime.free_at - 1us))
    plan.from_rest(waited, past, allowance, asked, late, micros(@airtime.free_at))
  }
}

proof fn Relay.may_sleep_while_waiting(
  self,
  now: MonotonicTime,
  wake: MonotonicTime,
  leave_by: MonotonicTime,
) {
  require wake <= leave_by
  require if now < leave_by and @schedule.is_waiting(now) {
    can_go(@schedule.departures, [], @airtime.allowance, micros(leave_by), 0)
  }

  claim if now < wake and @schedule.is_waiting(now) { @is_on_course(wake, @wakes.late_micros) }

  (waited, past, allowance) = (@schedule.waited(), @airtime.history, @airtime.allowance)
  (asked, late) = (micros(@wakes.asked), @wakes.late_micros)
  if now < wake and @schedule.is_waiting(now) {
    plan.combined(waited, past, allowance, asked, late, micros(leave_by))
  }
}

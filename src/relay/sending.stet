// Putting the chosen frame on the air, and all that is claimed of each frame.
part of relay

spec fn Relay.time_for(self, broadcast: Broadcast) -> Duration {
  time_on_air(broadcast.size(), @airtime.allowance.bit_rate)
}

spec fn Relay.time_for_call_sign(self, call_sign: CallSign) -> Duration {
  time_on_air(call_sign_size(call_sign), @airtime.allowance.bit_rate)
}

pub spec fn Relay.is_call_sign_due(self, now: MonotonicTime) -> Bool {
  @policy.identity is not none and now >= @call_sign_due
}

// The most frames that may go before a call sign that's due.
pub spec fn Relay.turns_ahead_of_call_sign(self) -> Int {
  @schedule.waited().size + if @turns.has_just_identified { 1 } else { 0 }
}

// Returns the frame to put on the air now, if there is one, and counts it as sent.
pub fn Relay.transmit(edit self, heard_until: MonotonicTime, now: MonotonicTime) -> Frame? {
  require heard_until <= now

  // ---- What the frame is ----

  claim result is none | some(:broadcast(_) | :call_sign(_))

  // It's the frame that `upcoming` foretold, so what's saved is what's sent.
  claim if result is some(:broadcast(sent)) {
    (old self).upcoming(heard_until, now) is some(frame)
      and sent.mix.is_mix_of(frame.packets)
      and frame.turns == @turns
      and frame.length == @time_for(sent)
  }

  claim if result is some(:call_sign(call_sign)) {
    (old self).upcoming(heard_until, now)
      == Outgoing { packets: [], length: @time_for_call_sign(call_sign), turns: @turns }
  }

  // ---- Mixing ----

  // Each receiver is known to have all the other packets, because it has said so itself.
  claim if result is some(:broadcast(sent)) {
    every i in 0..sent.mix.labels.size, j in 0..sent.mix.labels.size {
      i == j
        or (@inventory.has(sent.mix.labels[i].id.to, sent.mix.labels[j].id, now)
          and is_vouched_for(
            @inventory.frames,
            sent.mix.labels[i].id.to,
            sent.mix.labels[j].id,
            now,
          ))
    }
  }

  // What's sent is a mix of queued packets, which is what `mix.decoding_is_exact` is about.
  claim if result is some(:broadcast(sent)) {
    any chosen: [Waiting] {
      sent.mix.is_mix_of(chosen.map(waiting => waiting.packet))
        and every waiting in chosen { (old @queues).has(waiting) }
    }
  }

  // No packet meets an old partner, even one from an earlier run.
  claim if result is some(:broadcast(sent)) {
    every a in sent.ids(), b in sent.ids() {
      a == b or ((old @queues).get(a) is some(before) and not before.mixed_with.has(b))
    }
  }

  claim @carried
    == if result is some(:broadcast(sent)) { old @carried + [sent.ids()] } else { old @carried }

  // A broadcast saves a transmission for each packet after its first.
  claim @totals.saved() - (old @totals).saved()
    == if result is some(:broadcast(sent)) { max(sent.mix.labels.size - 1, 0) } else { 0 }

  // ---- Retries and holds ----

  // Every packet stays queued. One that's sent wasn't held or waiting for an acknowledgment, and is
  // due again when the time for that has run out.
  claim every id: PacketId {
    if result is some(:broadcast(sent)) and sent.ids().has(id) {
      (old @queues).get(id) is some(before)
        and before.standing is not :held
        and (before.attempts == 0 or before.due <= heard_until)
        and @queues.get(id) is some(after)
        and after.attempts == before.attempts + 1
        and after.due == now + @time_for(sent) + @policy.ack_timeout
    } else {
      @queues.get(id) == (old @queues).get(id)
    }
  }

  // After `hold`, no packet goes to a village that's away, unless it has waited for a partner.
  claim if result is some(:broadcast(sent)) and (old self).has_held() {
    every id in sent.ids() {
      not (old @absences).is_away(id.to) or (old @schedule).get(id)?.has_waited == true
    }
  }

  // ---- Receipts and news ----

  // A receipt makes the sender forget a packet, so it's never for one that the relay hasn't taken,
  // or has neither broadcast nor held.
  claim if result is some(:broadcast(sent)) {
    every id in sent.receipts {
      @ever_taken.has(id) and (old @queues).get(id)?.is_new() != true
    }
  }

  // Nor is news, and none says that a packet was delivered unless its destination has said so.
  claim if result is some(:broadcast(sent)) {
    every news in sent.news {
      (news.fate is :unknown
          or (@ever_taken.has(news.id) and (old @queues).get(news.id)?.is_new() != true))
        and (news.fate is not :delivered or @was_acknowledged(news.id))
    }
  }

  // ---- Airtime ----

  // Every frame is charged to the allowance.
  claim if result is some(:broadcast(sent)) {
    @airtime.history == old @airtime.history + [Burst { start: now, length: @time_for(sent) }]
  }

  claim if result is some(:call_sign(call_sign)) {
    @airtime.history
      == old @airtime.history + [Burst { start: now, length: @time_for_call_sign(call_sign) }]
  }

  // ---- The call sign ----

  // It sends only its own call sign, and only when that's due, which is next an interval later.
  claim if result is some(:call_sign(call_sign)) {
    @policy.identity is some(identity)
      and call_sign == identity.call_sign
      and now >= old @call_sign_due
      and @call_sign_due == now + identity.interval
      and @totals.call_signs == old @totals.call_signs + 1
  } else {
    @call_sign_due == old @call_sign_due and @totals.call_signs == old @totals.call_signs
  }

  // No traffic can keep the call sign off the air. Once it's due, a free radio sends it, or else a
  // frame that brings its turn nearer.
  claim if (old self).is_call_sign_due(now) and result is not some(:call_sign(_)) {
    if (old @airtime).is_free(now) {
      result is not none and @turns_ahead_of_call_sign() < (old self).turns_ahead_of_call_sign()
    } else {
      @turns_ahead_of_call_sign() == (old self).turns_ahead_of_call_sign()
    }
  }

  claim @turns.has_just_identified
    == if (old @airtime).is_free(now) {
      result is some(:call_sign(_))
    } else {
      old @turns.has_just_identified
    }

  // ---- Which packets go first ----

  // Once any packet's wait has ended, it goes if the radio is free, or one that's as late does, or
  // the first of those that have waited for a partner. A backlog gives way to any other until it's
  // its turn. The call sign may go first, but never twice running. The wait for an acknowledgment
  // only ends once all that arrived during it has been heard.
  claim every _, queue in old @queues.by_destination {
    every waiting in queue {
      if waiting.is_ready(heard_until) and waiting.due <= now and (old @airtime).is_free(now) {
        if result is some(:call_sign(_)) {
          not old @turns.has_just_identified
        } else {
          result is some(:broadcast(sent)) and sent.mix.labels.size > 0 and any lead: Waiting {
            (old @queues).has(lead)
              and (waiting.standing is :backlog
                or (lead.standing is :ordinary and lead.due <= waiting.due)
                or (old @schedule).first_that_waited() == lead.packet.id
                or (old @turns.backlog_passes >= 4
                  and (old self).oldest_in_backlog(heard_until) == lead.packet.id))
              and sent.mix.labels[0].id == lead.packet.id
          }
        }
      }
    }
  }

  // No traffic can keep a backlog off the air. Each broadcast that passes it is counted, and after
  // four, only a packet that has waited may.
  claim if (old self).oldest_in_backlog(heard_until) is some(oldest) {
    if result is some(:broadcast(sent)) and sent.ids().size > 0 {
      if sent.ids().has(oldest) {
        @turns.backlog_passes == 0
      } else {
        @turns.backlog_passes == min(old @turns.backlog_passes + 1, 4)
          and (old @turns.backlog_passes < 4
            or (old @schedule).first_that_waited() == sent.ids()[0])
      }
    } else {
      @turns.backlog_passes == old @turns.backlog_passes
    }
  }

  // The usual choice is only set aside if it would make a packet that has waited late, or to make
  // way for the call sign.
  claim if result is some(:broadcast(sent))
      and (old self).ready_packets(heard_until, now) is some(usual)
      and (old self).has_room_for(usual, 0, now) {
    sent.ids() == usual.map(waiting => waiting.packet.id)
      or ((old self).is_call_sign_due(now) and (old @schedule).first_that_waited() == sent.ids()[0])
  }

  // ---- Packets that have waited ----

  // No frame keeps the radio past the limit of a packet that has waited, unless it only carries the
  // first of those. That one's time was set aside when the relay chose to wait.
  claim if result is some(:broadcast(sent)) {
    (old @schedule).is_cleared_by(sent.ids(), now + @time_for(sent))
      or (sent.mix.labels.size == 1
        and sent.receipts.is_empty()
        and sent.news.is_empty()
        and (old @schedule).first_that_waited() == sent.mix.labels[0].id)
  }

  claim if result is some(:call_sign(call_sign)) {
    (old @schedule).is_cleared_by([], now + @time_for_call_sign(call_sign))
  }

  // If it's silent when it could transmit, every packet in the schedule counts as having waited.
  claim if result is none and (old @airtime).is_free(now) {
    every departure in @schedule.departures { departure.has_waited }
  }

  // `keeps_limits` goes by how late its wakes have been since it last chose to wait.
  claim @has_acted_at(now)
  claim @wakes.late_micros
    == if result is none and (old @airtime).is_free(now) {
      0
    } else {
      (old @wakes).late_micros_at(now, @policy.wake_margin)
    }

  // The plan allowed for this wake to be late, so it's only put off by what overran the margin.
  spec late_micros = @wakes.late_micros_at(now, @policy.wake_margin)
  proof @woken_at(now)
  @wakes = proof_only(Wakes { asked: now - @policy.wake_margin, late_micros })

  if not @airtime.is_free(now) {
    proof @may_sleep_while_busy(now)
    @wakes = proof_only(Wakes { asked: now, late_micros })
    return none
  }

  choice = @next_choice(heard_until, now) else {
    @turns = Turns {}
    @schedule.wait(@airtime, now)
    prove @schedule.waited() == @schedule.departures
    @wakes = proof_only(Wakes { asked: now, late_micros: 0 })
    return none
  }

  @turns = @turns_after(choice, heard_until)
  match choice {
    :call_sign(identity) => @identify(identity, now)
    :packets(group) => {
      proof @first_may_go(group, heard_until, now)
      :broadcast(@send(group, @notices_for(group, now), heard_until, now))
    }
    :notices => :broadcast(@send([], @owed_notices(), heard_until, now))
  }
}

// Builds the call sign's frame, and counts it as sent.
fn Relay.identify(edit self, identity: Identity, now: MonotonicTime) -> Frame {
  proved require @has_room_to_identify(identity.call_sign, now)
  spec length = (old self).time_for_call_sign(identity.call_sign)
  claim result == Frame.call_sign(identity.call_sign) and @call_sign_due == now + identity.interval
  claim @wakes == Wakes { ..old @wakes, asked: now } and not @airtime.is_free(now)
  claim @airtime.history == old @airtime.history + [Burst { start: now, length }]
  claim @totals.call_signs == old @totals.call_signs + 1
    and @totals.saved() == (old @totals).saved()

  proof @slack_is_harmless([], Burst { start: now, length })
  prove @schedule.left_by([]) == @schedule.waited()
  @wakes = proof_only(Wakes { ..@wakes, asked: now })
  @totals.airtime += @airtime.spend(call_sign_size(identity.call_sign), now)
  @totals.call_signs += 1
  @call_sign_due = now + identity.interval
  :call_sign(identity.call_sign)
}

// Builds the frame, and counts it as sent.
fn Relay.send(
  edit self,
  group: [Waiting],
  notices: Notices,
  heard_until: MonotonicTime,
  now: MonotonicTime,
) -> Broadcast {
  proved require @may_send(group, heard_until, now)
  proved require @is_harmless(group, notices.size(), now)
  claim @wakes == Wakes { ..old @wakes, asked: now } and not @airtime.is_free(now)
  spec ids = group.map(waiting => waiting.packet.id)
  claim result.mix.is_mix_of(group.map(waiting => waiting.packet))
    and result.receipts == notices.receipts
    and result.news == notices.news
  claim result.ids() == ids and @carried == old @carried + [ids]
  claim result.mix.bytes.size == (group.map(waiting => waiting.packet.payload.size).max() else 0)
  claim @airtime.history == old @airtime.history + [Burst { start: now, length: @time_for(result) }]
  claim @totals.saved() == (old @totals).saved() + max(group.size - 1, 0)
  claim @schedule.waited().size <= (old @schedule).waited().size
  claim if group.size > 0 and (old @schedule).first_that_waited() == group[0].packet.id {
    @schedule.waited().size < (old @schedule).waited().size
  }

  claim every id: PacketId {
    if ids.has(id) {
      (old @queues).get(id) is some(before)
        and @queues.get(id) is some(after)
        and after.follows(before, ids, now + @time_for(result) + @policy.ack_timeout)
    } else {
      @queues.get(id) == (old @queues).get(id)
    }
  }

  mix = Mix.of(group.map(waiting => waiting.packet))
  broadcast = Broadcast { mix, receipts: notices.receipts, news: notices.news }
  carried = group.map(waiting => waiting.packet.id)
  @carried = proof_only(@carried + [carried])
  @wakes = proof_only(Wakes { ..@wakes, asked: now })
  length = @airtime.spend(broadcast.size(), now)
  @queues.mark_sent(carried, now + length + @policy.ack_timeout)
  proof @schedule.leaves_fewer(carried)
  @schedule.remove_all(carried)
  if @policy.hold is some(hold) {
    for id in carried { @absences.count(id.to, now + length, hold.away_after) }
  }

  @owed_receipts.remove_range(0, notices.receipts.size)
  @fates.note_told(notices.news.size)
  @totals.airtime += length
  @totals.carried += group.size
  if group.is_empty() { @totals.receipt_frames += 1 } else { @totals.broadcasts += 1 }
  broadcast
}

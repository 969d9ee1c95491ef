// Holding packets for villages that are away, and giving packets up.
part of relay

pub data HoldChanges {
  back: List<VillageId> = [],
  away: List<VillageId> = [],
  held: List<PacketId> = [],  // These have to be saved before the next frame, which confirms them.
}

// All the village's packets are held, apart from any that has waited for a partner.
spec fn Relay.holds_all_for(self, village: VillageId) -> Bool {
  every id: PacketId {
    if id.to == village and @queues.get(id) is some(waiting) {
      waiting.standing is :held or @schedule.get(id)?.has_waited == true
    }
  }
}

// As `hold` leaves it.
pub spec fn Relay.has_held(self) -> Bool {
  every village: VillageId { not @absences.is_away(village) or @holds_all_for(village) }
}

// Releases the packets of villages that are back, and holds those of villages that are away. Call
// this before `give_up`.
pub fn Relay.hold(edit self, heard_until: MonotonicTime) -> HoldChanges {
  claim @has_held()

  // No packet is left held for a village that's there.
  claim every id: PacketId {
    if @queues.get(id)?.standing == :held { @absences.is_away(id.to) }
  }

  // Any other packet is left as it was, unless it has just been released.
  claim every id: PacketId {
    @queues.get(id) == (old @queues).get(id)
      or @queues.get(id)?.standing == :held
      or (old @queues).get(id)?.standing == :held
  }

  // It returns every packet that has to be saved, now that it's held.
  claim every id: PacketId {
    result.held.has(id)
      == ((old @queues).get(id)?.standing == :ordinary and @queues.get(id)?.standing == :held)
  }

  hold = @policy.hold else return HoldChanges {}
  back = @absences.take_returned()
  for done, village in back {
    invariant every id: PacketId {
      if @queues.get(id)?.standing == :held { @absences.is_away(id.to) or back[done..].has(id.to) }
    }

    invariant every id: PacketId {
      @queues.get(id) == (old @queues).get(id)
        or ((old @queues).get(id)?.standing == :held and @queues.get(id)?.standing == :backlog)
    }

    @queues.release(village, @policy.max_attempts, heard_until)
  }

  away = @absences.judge(hold.away_after, @policy.ack_timeout, heard_until)
  var held = List<PacketId>()
  villages = @absences.away()
  for done, village in villages {
    invariant @schedule.waited() == (old @schedule).waited()
    invariant every other in villages[..done] { @holds_all_for(other) }
    invariant every id: PacketId {
      held.has(id)
        == ((old @queues).get(id)?.standing == :ordinary and @queues.get(id)?.standing == :held)
    }

    invariant every id: PacketId {
      @queues.get(id)?.standing == :held
        or @queues.get(id) == (old @queues).get(id)
        or ((old @queues).get(id)?.standing == :held and @queues.get(id)?.standing == :backlog)
    }

    held.append(@hold_for(village))
  }

  HoldChanges { back, away, held }
}

fn Relay.hold_for(edit self, village: VillageId) -> List<PacketId> {
  proved require @absences.is_away(village)
  claim @schedule.waited() == (old @schedule).waited()
  claim every id: PacketId {
    if id.to == village
        and (old @schedule).get(id)?.has_waited != true
        and (old @queues).get(id) is some(before) {
      @queues.get(id) == Waiting { ..before, standing: :held }
        and result.has(id) == (before.standing is :ordinary)
    } else {
      @queues.get(id) == (old @queues).get(id)
        and @schedule.get(id) == (old @schedule).get(id)
        and not result.has(id)
    }
  }

  held = @queues.hold(village, @schedule.all_that_waited())

  // Those that have been broadcast have had their usual receipt.
  unsent = held.filter(id => @queues.find(id)?.attempts == 0)
  prove @schedule.left_by(unsent) == @schedule.waited()
  @schedule.remove_all(unsent)
  @owed_receipts.append(unsent)
  for id in held { @fates.note_held(id) }
  held
}

pub fn Relay.is_holding(self) -> Bool {
  @absences.silences.any((village, silence) => {
    silence.is_away and @queues.by_destination.get(village) is some(queue) and not queue.is_empty()
  })
}

// Returns when `hold` or `give_up` next has a village or a held packet to see to. Unlike
// `next_wake`, this doesn't wait for the radio.
pub fn Relay.next_hold_change(self, now: MonotonicTime) -> MonotonicTime {
  var next = MonotonicTime.distant_future()
  hold = @policy.hold else return next
  patience = @policy.patience()
  for village, silence in @absences.silences {
    next = min(next, silence.away_at(hold.away_after, @policy.ack_timeout) else next)
    if not silence.is_away { continue }
    for waiting in @queues.by_destination.get(village) else continue {
      if waiting.is_new() { continue }

      // One that isn't held had waited for a partner, and has just gone.
      next = min(next, if waiting.standing is :held { waiting.held_until(patience) } else { now })
    }
  }

  next
}

// Drops the packets that have used up their attempts or their hold. Call this before `transmit`.
pub fn Relay.give_up(edit self, heard_until: MonotonicTime) -> List<PacketId> {
  // It's just those whose last attempt has gone unanswered, or that are held and were taken too
  // long ago, and it returns each of them once.
  claim every id: PacketId {
    if (old @queues).get(id) is some(waiting)
        and ((waiting.attempts >= @policy.max_attempts and waiting.due <= heard_until)
          or (waiting.standing is :held
            and waiting.taken_at + (@policy.hold?.limit else forever) <= heard_until)) {
      result.has(id) and @queues.get(id) is none
    } else {
      not result.has(id) and @queues.get(id) == (old @queues).get(id)
    }
  }

  claim queues.are_distinct(result) and @totals.given_up == old @totals.given_up + result.size

  ids = @queues.give_up(@policy.patience(), heard_until)
  @totals.given_up += ids.size
  for id in ids { @fates.end(id, :given_up, heard_until) }
  ids
}

// The relay's rules. The caller passes in each frame and the time, and does the transmitting.
//
// It gives two times. `now` is when a frame would start. `heard_until` is no later, and the rules
// have heard every frame that arrived by then. They judge a village's silence only up to that time,
// since an acknowledgment or a hello that came after it may still be in the socket.
part relay/hearing, relay/holding, relay/choosing, relay/sending, relay/waking, proofs/relay

import ./absences { Absences, Silence }
import ./airtime { Airtime, Allowance, Burst, micros, time_on_air }
import ./fates { Fates }
import ./identity { CallSign, Identity }
import ./inventory { Heard, Inventory, is_vouched_for }
import ./mix { Mix }
import ./packet { Packet, PacketId, VillageId }
import ./partners
import ./plan { can_go }
import ./queues { Patience, Queues, Waiting, max_queue_size }
import ./schedule { Schedule }
import ./seen { Seen }
import ./unfinished { Unfinished }
import ./wire {
  Broadcast, Fate, Frame, News, NoticeBytes, Offer, broadcast_size, call_sign_size, do_notices_fit,
  max_labels, max_news, max_receipts, notice_bytes,
}

pub type Attempts = Int where it >= 1
pub type Margin = Duration where 0s <= it <= 1m, "has to be from 0s to 1m"

// Packets are held for a village that has left `away_after` broadcasts unanswered.
pub data Hold { limit: Duration, away_after: Int }

pub data Policy {
  max_wait: Duration,     // for a partner. A packet may set a shorter limit for itself.
  ack_timeout: Duration,  // from the end of a broadcast
  max_attempts: Attempts,
  wake_margin: Margin,  // how late the system may wake the relay, each time
  hold: Hold? = none,
  identity: Identity? = none,
}

fn Policy.patience(self) -> Patience {
  Patience { max_attempts: @max_attempts, max_hold: @hold?.limit else forever }
}

pub data Totals {
  taken: Size = 0,
  delivered: Size = 0,
  given_up: Size = 0,
  carried: Size = 0,     // A packet counts once for each broadcast that it's in.
  broadcasts: Size = 0,  // those that carried packets
  receipt_frames: Size = 0,
  call_signs: Size = 0,
  airtime: Duration = 0s,
}

// Without mixing, each packet that was carried would have needed a broadcast of its own.
pub fn Totals.saved(self) -> Int { @carried - @broadcasts }

// What decides whose turn it is on the radio. It's kept from one run to the next.
pub data Turns {
  backlog_passes: Size = 0,           // how many broadcasts running the backlog has given way to
  has_just_identified: Bool = false,  // The call sign took the last turn.
}

// A frame that's about to go: the packets in it, how long it takes, and the turns once it has gone.
pub data Outgoing { packets: List<Packet>, length: Duration, turns: Turns = Turns {} }
  where length >= 0s

fn time_alone(packet: Packet, allowance: Allowance) -> Duration {
  time_on_air(broadcast_size(1, 0, packet.payload.size), allowance.bit_rate)
}

fn time_to_identify(call_sign: CallSign, allowance: Allowance) -> Duration {
  time_on_air(call_sign_size(call_sign), allowance.bit_rate)
}

pub type Relay {
  pub readonly policy: Policy,
  pub readonly airtime: Airtime,
  pub readonly queues: Queues = Queues.new(),
  pub readonly schedule: Schedule = Schedule.new(),
  pub readonly inventory: Inventory = Inventory.new(),
  pub readonly absences: Absences = Absences.new(),
  pub readonly fates: Fates = Fates.new(),
  pub readonly totals: Totals = Totals {},
  pub readonly call_sign_due: MonotonicTime = MonotonicTime.distant_past(),  // if there is one
  pub readonly turns: Turns = Turns {},
  ever_taken: Seen = Seen.new(),
  last_taken_at: MonotonicTime = MonotonicTime.distant_past(),
  owed_receipts: List<PacketId> = [],
  next_sweep: MonotonicTime = MonotonicTime.distant_past(),
  pub readonly carried: ProofOnly<List<List<PacketId>>> = proof_only([]),  // by each Broadcast
  pub readonly wakes: ProofOnly<Wakes> =
    proof_only(Wakes { asked: MonotonicTime.distant_future(), late_micros: 0 }),
}
  claim every method {
    @policy == old @policy and @airtime.allowance == old @airtime.allowance
  }

  // It learns what villages have only from the frames that it hears.
  claim every method except [hear] { identical(@inventory, old @inventory) }

  // A packet is only ever taken once.
  claim every id: PacketId { @queues.get(id) is none or @ever_taken.has(id) }
  claim every method {
    every id: PacketId { @ever_taken.has(id) or not (old @ever_taken).has(id) }
  }

  // A queued packet keeps its bytes, and its deadline stays as it was set until it's broadcast or
  // held.
  claim every method {
    every id: PacketId {
      if (old @queues).get(id) is some(before) and @queues.get(id) is some(after) {
        after.packet == before.packet
          and after.taken_at == before.taken_at
          and (after == before
            or after.attempts == before.attempts + 1
            or (after.attempts == before.attempts and after.standing is not :ordinary))
      }
    }
  }

  // It stays queued until it's acknowledged or given up. `hear` and `give_up` say when that is.
  claim every pub method except [hear, give_up] {
    every id: PacketId { (@queues.get(id) is none) == ((old @queues).get(id) is none) }
  }

  claim @totals.taken == @totals.delivered + @totals.given_up + @queues.count()

  // A packet is only held for a village that's away, or that `hold` has yet to see come back.
  claim every id: PacketId {
    if @queues.get(id)?.standing == :held {
      @absences.is_away(id.to) or @absences.returned.has(id.to)
    }
  }

  claim @policy.hold is not none
    or (@absences.returned.size == 0
      and every village: VillageId { not @absences.is_away(village) })

  // No receipt is owed for a packet that's yet to go, unless it has been held.
  claim every id in @owed_receipts { @ever_taken.has(id) and @schedule.get(id) is none }

  // Nor is any news that would confirm one.
  claim every id: PacketId, fate: Fate {
    if @fates.may_tell(id, fate) and fate is not :unknown {
      @ever_taken.has(id) and @schedule.get(id) is none
    }
  }

  // A packet only counts as delivered if its destination has been heard to acknowledge it.
  claim every id: PacketId { not @fates.may_tell(id, :delivered) or @was_acknowledged(id) }

  // The schedule has just the queued packets that are yet to go, and were never held. Their limits
  // and lengths each allow for a late wake.
  claim every id: PacketId {
    if @queues.get(id) is some(waiting) and waiting.is_new() {
      @schedule.get(id) is some(departure)
        and departure.limit == waiting.due - @policy.wake_margin
        and departure.length == time_alone(waiting.packet, @airtime.allowance) + @policy.wake_margin
    } else {
      @schedule.get(id) is none
    }
  }

  // A packet that has waited counts as such until it's broadcast or acknowledged, so it's never
  // held before that.
  claim every method {
    every id: PacketId {
      if (old @schedule).get(id)?.has_waited == true and @queues.get(id)?.attempts == 0 {
        @schedule.get(id)?.has_waited == true
      }
    }
  }

  // If it's woken when it asked, there's time and airtime for all the packets that have waited.
  claim every pub method except [transmit, next_wake] { @wakes == old @wakes }
  claim @wakes.late_micros >= 0
    and can_go(
      @schedule.waited(),
      @airtime.history,
      @airtime.allowance,
      micros(@wakes.asked),
      @wakes.late_micros,
    )

  // Every frame is still on the allowance's books, and the saving is counted over all of them.
  claim every pub method except [transmit] { @carried == old @carried }
  claim @airtime.history.size == @airtime.earlier.size + @carried.size + @totals.call_signs
  claim @totals.carried == @carried.sum(ids => ids.size)
  claim @totals.broadcasts == @carried.count(ids => ids.size > 0)

  // Nothing that it hears, holds or gives up brings the call sign or a turn forward, or puts it
  // off.
  claim every pub method except [transmit] {
    @call_sign_due == old @call_sign_due
      and @turns == old @turns
      and @totals.call_signs == old @totals.call_signs
      and @turns_ahead_of_call_sign() <= (old self).turns_ahead_of_call_sign()
  }

  // No two packets ever share more than one broadcast.
  claim every i in 0..@carried.size, j in 0..i {
    every a in @carried[i], b in @carried[i] {
      a == b or not (@carried[j].has(a) and @carried[j].has(b))
    }
  }

  claim every ids in @carried {
    every id in ids {
      @ever_taken.has(id)
        and if @queues.get(id) is some(waiting) {
          every other in ids { waiting.mixed_with.has(other) }
        }
    }
  }

// Carries on from any earlier runs. It counts on nothing that villages told those.
pub fn Relay.resume(
  policy: Policy,
  allowance: Allowance,
  earlier: [Burst],
  packets: [Unfinished],
  now: MonotonicTime,
  silences: Map<VillageId, Silence> = Map(),
  turns: Turns = Turns {},
) -> Relay {
  claim result.policy == policy and result.airtime.allowance == allowance
  claim result.airtime.history == earlier
  claim result.inventory.frames == [] and result.carried == []
  claim result.totals == Totals { taken: packets.size }
  claim result.call_sign_due == MonotonicTime.distant_past() and result.turns == turns

  // Each packet is due at once, with the attempts and the partners that it has had.
  claim every kept in packets { result.queues.get(kept.packet.id) == kept.due_at(now) }

  // A village that was away still is, unless nothing is to be held.
  claim every village: VillageId {
    result.absences.is_away(village)
      == (policy.hold is not none and silences.get(village)?.is_away == true)
  }

  absences = if policy.hold is none { Absences.new() } else { Absences.new(silences) }
  var relay = Relay { policy, airtime: Airtime.resume(allowance, earlier), absences, turns }
  for done, kept in packets {
    invariant relay.totals == Totals { taken: done }
    invariant every queued in packets[..done] {
      relay.queues.get(queued.packet.id) == queued.due_at(now)
    }

    // allow(slow-guard): it searches one sender's runs, as adding the id has to anyway
    relay.requeue(kept.due_at(now))
    if kept.is_tracked { relay.fates.track(kept.packet.id, kept.was_held) }
  }

  relay
}

fn Relay.requeue(edit self, take waiting: Waiting) {
  require not @ever_taken.has(waiting.packet.id),
    not waiting.is_new(),
    waiting.standing is not :held
  claim @totals == Totals { ..old @totals, taken: old @totals.taken + 1 }
  claim every id: PacketId {
    @queues.get(id)
      == if id == (old waiting).packet.id { old waiting } else { (old @queues).get(id) }
  }

  _ = @ever_taken.add(waiting.packet.id)
  @queues.restore(waiting)
  @totals.taken += 1
}

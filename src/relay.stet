// The relay's rules. The caller passes in each frame and the time, and does the transmitting.
//
// It gives two times. `now` is when a frame would start. `heard_until` is no later, and the rules
// have heard every frame that arrived by then. They judge a village's silence only up to that time,
// since an acknowledgment or a hello that came after it may still be in the socket.
part proofs/relay

import ./absences { Absences, Silence }
import ./airtime { Airtime, Allowance, Burst, micros, time_on_air }
import ./fates { Fates }
import ./inventory { Heard, Inventory, is_vouched_for }
import ./identity { CallSign, Identity }
import ./mix { Mix }
import ./packet { Packet, PacketId, VillageId }
import ./partners
import ./plan { can_go }
import ./queues { Patience, Queues, Waiting, max_queue_size }
import ./schedule { Schedule }
import ./seen { Seen }
import ./unfinished { Unfinished }
import ./wire {
  Broadcast, Fate, Frame, News, NoticeBytes, Offer, broadcast_size, call_sign_size, do_notices_fit,
  max_labels, max_news, max_receipts, notice_bytes,
}

const sweep_interval = 1m
const max_backlog_passes = 4

pub type Attempts = Int where it >= 1
pub type Margin = Duration where 0s <= it <= 1m, "has to be from 0s to 1m"

// Packets are held for a village that has left `away_after` broadcasts unanswered.
pub data Hold { limit: Duration, away_after: Int }

pub data Policy {
  max_wait: Duration,     // for a partner. A packet may set a shorter limit for itself.
  ack_timeout: Duration,  // from the end of a broadcast
  max_attempts: Attempts,
  wake_margin: Margin,  // how late the system may wake the relay, each time
  hold: Hold? = none,
  identity: Identity? = none,
}

fn Policy.patience(self) -> Patience {
  Patience { max_attempts: @max_attempts, max_hold: @hold?.limit else forever }
}

pub data Totals {
  taken: Size = 0,
  delivered: Size = 0,
  given_up: Size = 0,
  carried: Size = 0,     // A packet counts once for each broadcast that it's in.
  broadcasts: Size = 0,  // those that carried packets
  receipt_frames: Size = 0,
  call_signs: Size = 0,
  airtime: Duration = 0s,
}

// Without mixing, each packet that was carried would have needed a broadcast of its own.
pub fn Totals.saved(self) -> Int { @carried - @broadcasts }

// What decides whose turn it is on the radio. It's kept from one run to the next.
pub data Turns {
  backlog_passes: Size = 0,           // how many broadcasts running the backlog has given way to
  has_just_identified: Bool = false,  // The call sign took the last turn.
}

// A frame that's about to go: the packets in it, how long it takes, and the turns once it has gone.
pub data Outgoing { packets: List<Packet>, length: Duration, turns: Turns = Turns {} }
  where length >= 0s

// What a frame tells senders.
data Notices { receipts: List<PacketId> = [], news: List<News> = [] }
  where do_notices_fit(receipts.size, news.size)

fn Notices.size(self) -> NoticeBytes { notice_bytes(@receipts.size, @news.size) }

// What to put on a free radio. An empty group stands for a frame of notices.
type Choice = call_sign(Identity) | group(List<Waiting>)

fn time_alone(packet: Packet, allowance: Allowance) -> Duration {
  time_on_air(broadcast_size(1, 0, packet.payload.size), allowance.bit_rate)
}

fn time_to_identify(call_sign: CallSign, allowance: Allowance) -> Duration {
  time_on_air(call_sign_size(call_sign), allowance.bit_rate)
}

// For claims: when the relay asked to be woken, and by how much its wakes have overrun the margin
// in all since it last chose to wait.
pub spec data Wakes { asked: MonotonicTime, late_micros: Int }

pub spec fn Wakes.late_micros_at(self, now: MonotonicTime, margin: Margin) -> Int {
  @late_micros + max(micros(now) - micros(@asked) - margin.micros(), 0)
}

pub type Relay {
  pub readonly policy: Policy,
  pub readonly airtime: Airtime,
  pub readonly queues: Queues = Queues.new(),
  pub readonly schedule: Schedule = Schedule.new(),
  pub readonly inventory: Inventory = Inventory.new(),
  pub readonly absences: Absences = Absences.new(),
  pub readonly fates: Fates = Fates.new(),
  pub readonly totals: Totals = Totals {},
  pub readonly call_sign_due: MonotonicTime = MonotonicTime.distant_past(),  // if there is one
  pub readonly turns: Turns = Turns {},
  ever_taken: Seen = Seen.new(),
  last_taken_at: MonotonicTime = MonotonicTime.distant_past(),
  owed_receipts: List<PacketId> = [],
  next_sweep: MonotonicTime = MonotonicTime.distant_past(),
  pub readonly carried: ProofOnly<List<List<PacketId>>> = proof_only([]),  // by each Broadcast
  pub readonly wakes: ProofOnly<Wakes> =
    proof_only(Wakes { asked: MonotonicTime.distant_future(), late_micros: 0 }),
}
  claim every method {
    @policy == old @policy and @airtime.allowance == old @airtime.allowance
  }

  // It learns what villages have only from the frames that it hears.
  claim every method except [hear] { identical(@inventory, old @inventory) }

  // A packet is only ever taken once.
  claim every id: PacketId { @queues.get(id) is none or @ever_taken.has(id) }
  claim every method {
    every id: PacketId { @ever_taken.has(id) or not (old @ever_taken).has(id) }
  }

  // A queued packet keeps its bytes, and its deadline stays as it was set until it's broadcast or
  // held.
  claim every method {
    every id: PacketId {
      if (old @queues).get(id) is some(before) and @queues.get(id) is some(after) {
        after.packet == before.packet
          and after.taken_at == before.taken_at
          and (after == before
            or after.attempts == before.attempts + 1
            or (after.attempts == before.attempts and after.standing is not :ordinary))
      }
    }
  }

  // It stays queued until it's acknowledged or given up. `hear` and `give_up` say when that is.
  claim every pub method except [hear, give_up] {
    every id: PacketId { (@queues.get(id) is none) == ((old @queues).get(id) is none) }
  }

  claim @totals.taken == @totals.delivered + @totals.given_up + @queues.count()

  // A packet is only held for a village that's away, or that `hold` has yet to see come back.
  claim every id: PacketId {
    if @queues.get(id)?.standing == :held {
      @absences.is_away(id.to) or @absences.returned.has(id.to)
    }
  }

  claim @policy.hold is not none
    or (@absences.returned.size == 0
      and every village: VillageId { not @absences.is_away(village) })

  // No receipt is owed for a packet that's yet to go, unless it has been held.
  claim every id in @owed_receipts { @ever_taken.has(id) and @schedule.get(id) is none }

  // Nor is any news that would confirm one.
  claim every id: PacketId, fate: Fate {
    if @fates.may_tell(id, fate) and fate is not :unknown {
      @ever_taken.has(id) and @schedule.get(id) is none
    }
  }

  // A packet only counts as delivered if its destination has been heard to acknowledge it.
  claim every id: PacketId { not @fates.may_tell(id, :delivered) or @was_acknowledged(id) }

  // The schedule has just the queued packets that are yet to go, and were never held. Their limits
  // and lengths each allow for a late wake.
  claim every id: PacketId {
    if @queues.get(id) is some(waiting) and waiting.is_new() {
      @schedule.get(id) is some(departure)
        and departure.limit == waiting.due - @policy.wake_margin
        and departure.length == time_alone(waiting.packet, @airtime.allowance) + @policy.wake_margin
    } else {
      @schedule.get(id) is none
    }
  }

  // A packet that has waited counts as such until it's broadcast or acknowledged, so it's never
  // held before that.
  claim every method {
    every id: PacketId {
      if (old @schedule).get(id)?.has_waited == true and @queues.get(id)?.attempts == 0 {
        @schedule.get(id)?.has_waited == true
      }
    }
  }

  // If it's woken when it asked, there's time and airtime for all the packets that have waited.
  claim every pub method except [transmit, next_wake] { @wakes == old @wakes }
  claim @wakes.late_micros >= 0
    and can_go(
      @schedule.waited(),
      @airtime.history,
      @airtime.allowance,
      micros(@wakes.asked),
      @wakes.late_micros,
    )

  // Every frame is still on the allowance's books, and the saving is counted over all of them.
  claim every pub method except [transmit] { @carried == old @carried }
  claim @airtime.history.size == @airtime.earlier.size + @carried.size + @totals.call_signs
  claim @totals.carried == @carried.sum(ids => ids.size)
  claim @totals.broadcasts == @carried.count(ids => ids.size > 0)

  // Nothing that it hears, holds or gives up brings the call sign or a turn forward, or puts it
  // off.
  claim every pub method except [transmit] {
    @call_sign_due == old @call_sign_due
      and @turns == old @turns
      and @totals.call_signs == old @totals.call_signs
      and @turns_ahead_of_call_sign() <= (old self).turns_ahead_of_call_sign()
  }

  // No two packets ever share more than one broadcast.
  claim every i in 0..@carried.size, j in 0..i {
    every a in @carried[i], b in @carried[i] {
      a == b or not (@carried[j].has(a) and @carried[j].has(b))
    }
  }

  claim every ids in @carried {
    every id in ids {
      @ever_taken.has(id)
        and if @queues.get(id) is some(waiting) {
          every other in ids { waiting.mixed_with.has(other) }
        }
    }
  }

pub fn Relay.new(policy: Policy, allowance: Allowance) -> Relay {
  claim result.policy == policy and result.airtime.allowance == allowance
  claim result.inventory.frames == [] and result.carried == [] and result.totals == Totals {}
  claim result.call_sign_due == MonotonicTime.distant_past() and result.turns == Turns {}

  Relay { policy, airtime: Airtime.new(allowance) }
}

// Carries on from earlier runs. It counts on nothing that villages told those.
pub fn Relay.resume(
  policy: Policy,
  allowance: Allowance,
  earlier: [Burst],
  packets: [Unfinished],
  now: MonotonicTime,
  silences: Map<VillageId, Silence> = Map(),
  turns: Turns = Turns {},
) -> Relay {
  claim result.policy == policy and result.airtime.allowance == allowance
  claim result.airtime.history == earlier
  claim result.inventory.frames == [] and result.carried == []
  claim result.totals == Totals { taken: packets.size }
  claim result.call_sign_due == MonotonicTime.distant_past() and result.turns == turns

  // Each packet is due at once, with the attempts and the partners that it has had.
  claim every kept in packets { result.queues.get(kept.packet.id) == kept.due_at(now) }

  // A village that was away still is, unless nothing is to be held.
  claim every village: VillageId {
    result.absences.is_away(village)
      == (policy.hold is not none and silences.get(village)?.is_away == true)
  }

  absences = if policy.hold is none { Absences.new() } else { Absences.new(silences) }
  var relay = Relay { policy, airtime: Airtime.resume(allowance, earlier), absences, turns }
  for done, kept in packets {
    invariant relay.totals == Totals { taken: done }
    invariant every queued in packets[..done] {
      relay.queues.get(queued.packet.id) == queued.due_at(now)
    }

    // allow(slow-guard): it searches one sender's runs, as adding the id has to anyway
    relay.requeue(kept.due_at(now))
    if kept.is_tracked { relay.fates.track(kept.packet.id, kept.was_held) }
  }

  relay
}

fn Relay.requeue(edit self, take waiting: Waiting) {
  require not @ever_taken.has(waiting.packet.id),
    not waiting.is_new(),
    waiting.standing is not :held
  claim @totals == Totals { ..old @totals, taken: old @totals.taken + 1 }
  claim every id: PacketId {
    @queues.get(id)
      == if id == (old waiting).packet.id { old waiting } else { (old @queues).get(id) }
  }

  _ = @ever_taken.add(waiting.packet.id)
  @queues.restore(waiting)
  @totals.taken += 1
}

spec fn acknowledges(frame: Frame, id: PacketId) -> Bool {
  frame is :ack(ack) and ack.id == id and ack.station.village == id.to
}

spec fn Relay.was_acknowledged(self, id: PacketId) -> Bool {
  any heard in @inventory.frames { acknowledges(heard.frame, id) }
}

// An offer is taken unless it has been before, or its queue is full.
spec fn Relay.accepts(self, id: PacketId) -> Bool {
  not @ever_taken.has(id) and (@queues.by_destination.get(id.to)?.size else 0) < max_queue_size
}

pub fn Relay.hear(edit self, frame: Frame, now: MonotonicTime) {
  claim @inventory.frames == old @inventory.frames + [Heard { frame, time: now }]

  // A packet joins its queue with the earlier of the two limits, and leaves when its destination
  // acknowledges it. No frame changes the queues in any other way.
  claim every id: PacketId {
    if frame is :offer(offer) and offer.packet.id == id and (old self).accepts(id) {
      @queues.get(id) == Waiting {
        packet: offer.packet,
        taken_at: max(now, old @last_taken_at + 1us),
        due: min(now + @policy.max_wait, now + Int(offer.max_wait_ms) * 1ms),
      }
    } else {
      @ever_taken.has(id) == (old @ever_taken).has(id)
        and @queues.get(id) == if acknowledges(frame, id) { none } else { (old @queues).get(id) }
    }
  }

  // Any frame brings its village back, and no other.
  claim every village: VillageId {
    @absences.is_away(village)
      == ((old @absences).is_away(village) and frame.sender()?.village != village)
  }

  claim @totals.given_up == old @totals.given_up
  claim @totals.delivered - old @totals.delivered == max((old @queues).count() - @queues.count(), 0)

  if now >= @next_sweep {
    @inventory.forget_expired(now)
    @fates.forget_expired(now)
    @next_sweep = now + sweep_interval
  }

  @inventory.hear(frame, now)
  if frame.sender() is some(station) { @absences.heard_from(station.village) }
  match frame {
    :ack(ack) => @acknowledge(ack.id, now)
    :offer(offer) => @consider(offer, now)
    :ask(question) => for id in question.ids { @fates.answer(id, question.is_known_held, now) }
    :hello(_) | :overheard(_) => {}
    :broadcast(_) | :call_sign(_) => {}  // Its own echo, or another relay.
  }
}

fn Relay.acknowledge(edit self, id: PacketId, now: MonotonicTime) {
  proved require @was_acknowledged(id)

  proof @any_may_leave()
  @schedule.remove(id)
  if not @queues.remove(id) { return }
  @totals.delivered += 1
  @fates.end(id, :delivered, now)
}

fn Relay.consider(edit self, offer: Offer, now: MonotonicTime) {
  // A packet that's taken is due within both the relay's limit and its own.
  claim if @totals.taken > old @totals.taken {
    @queues.by_destination.get(offer.packet.id.to) is some(queue)
      and queue.last() is some(waiting)
      and waiting.packet == offer.packet
      and waiting.due <= now + @policy.max_wait
      and waiting.due <= now + Int(offer.max_wait_ms) * 1ms
  }

  id = offer.packet.id
  if @ever_taken.has(id) {
    // Hearing its packet in a broadcast is the sender's usual receipt, and costs no airtime.
    is_new = @queues.find(id) is some(waiting) and waiting.is_new()
    if not is_new { @owed_receipts.push_unique(id) }
    if offer.is_tracked { @fates.answer(id, false, now) }
    return
  }

  limit = min(@policy.max_wait, Int(offer.max_wait_ms) * 1ms)

  // A backlog goes by these times, and several frames may be read within one tick of the clock.
  taken_at = max(now, @last_taken_at + 1us)
  if @queues.add(offer.packet, taken_at, now + limit) {
    // The wake for this packet may come late, and then its frame ends that much later too.
    margin = @policy.wake_margin
    @schedule.add(id, now + limit - margin, time_alone(offer.packet, @airtime.allowance) + margin)
    _ = @ever_taken.add(id)
    @last_taken_at = taken_at
    @totals.taken += 1
    if offer.is_tracked { @fates.track(id, false) }
  }
}

fn Relay.length_of(self, group: [Waiting], notices: NoticeBytes) -> Duration {
  mixed_bytes = group.map(waiting => waiting.packet.payload.size).max() else 0
  size = broadcast_size(u8(group.size), notices, mixed_bytes)
  time_on_air(size, @airtime.allowance.bit_rate)
}

pub data HoldChanges {
  back: List<VillageId> = [],
  away: List<VillageId> = [],
  held: List<PacketId> = [],  // These have to be saved before the next frame, which confirms them.
}

// All the village's packets are held, apart from any that has waited for a partner.
spec fn Relay.holds_all_for(self, village: VillageId) -> Bool {
  every id: PacketId {
    if id.to == village and @queues.get(id) is some(waiting) {
      waiting.standing is :held or @schedule.get(id)?.has_waited == true
    }
  }
}

// As `hold` leaves it.
pub spec fn Relay.has_held(self) -> Bool {
  every village: VillageId { not @absences.is_away(village) or @holds_all_for(village) }
}

// Releases the packets of villages that are back, and holds those of villages that are away. Call
// this before `give_up`.
pub fn Relay.hold(edit self, heard_until: MonotonicTime) -> HoldChanges {
  claim @has_held()

  // No packet is left held for a village that's there.
  claim every id: PacketId {
    if @queues.get(id)?.standing == :held { @absences.is_away(id.to) }
  }

  // Any other packet is left as it was, unless it has just been released.
  claim every id: PacketId {
    @queues.get(id) == (old @queues).get(id)
      or @queues.get(id)?.standing == :held
      or (old @queues).get(id)?.standing == :held
  }

  // It returns every packet that has to be saved, now that it's held.
  claim every id: PacketId {
    result.held.has(id)
      == ((old @queues).get(id)?.standing == :ordinary and @queues.get(id)?.standing == :held)
  }

  hold = @policy.hold else return HoldChanges {}
  back = @absences.take_returned()
  for done, village in back {
    invariant every id: PacketId {
      if @queues.get(id)?.standing == :held { @absences.is_away(id.to) or back[done..].has(id.to) }
    }

    invariant every id: PacketId {
      @queues.get(id) == (old @queues).get(id)
        or ((old @queues).get(id)?.standing == :held and @queues.get(id)?.standing == :backlog)
    }

    @queues.release(village, @policy.max_attempts, heard_until)
  }

  away = @absences.judge(hold.away_after, @policy.ack_timeout, heard_until)
  var held = List<PacketId>()
  villages = @absences.away()
  for done, village in villages {
    invariant @schedule.waited() == (old @schedule).waited()
    invariant every other in villages[..done] { @holds_all_for(other) }
    invariant every id: PacketId {
      held.has(id)
        == ((old @queues).get(id)?.standing == :ordinary and @queues.get(id)?.standing == :held)
    }

    invariant every id: PacketId {
      @queues.get(id)?.standing == :held
        or @queues.get(id) == (old @queues).get(id)
        or ((old @queues).get(id)?.standing == :held and @queues.get(id)?.standing == :backlog)
    }

    held.append(@hold_for(village))
  }

  HoldChanges { back, away, held }
}

fn Relay.hold_for(edit self, village: VillageId) -> List<PacketId> {
  proved require @absences.is_away(village)
  claim @schedule.waited() == (old @schedule).waited()
  claim every id: PacketId {
    if id.to == village
        and (old @schedule).get(id)?.has_waited != true
        and (old @queues).get(id) is some(before) {
      @queues.get(id) == Waiting { ..before, standing: :held }
        and result.has(id) == (before.standing is :ordinary)
    } else {
      @queues.get(id) == (old @queues).get(id)
        and @schedule.get(id) == (old @schedule).get(id)
        and not result.has(id)
    }
  }

  held = @queues.hold(village, @schedule.all_that_waited())

  // Those that have been broadcast have had their usual receipt.
  unsent = held.filter(id => @queues.find(id)?.attempts == 0)
  prove @schedule.left_by(unsent) == @schedule.waited()
  @schedule.remove_all(unsent)
  @owed_receipts.append(unsent)
  for id in held { @fates.note_held(id) }
  held
}

pub fn Relay.is_holding(self) -> Bool {
  @absences.silences.any((village, silence) => {
    silence.is_away and @queues.by_destination.get(village) is some(queue) and not queue.is_empty()
  })
}

// Returns when `hold` or `give_up` next has a village or a held packet to see to. Unlike
// `next_wake`, this doesn't wait for the radio.
pub fn Relay.next_hold_change(self, now: MonotonicTime) -> MonotonicTime {
  var next = MonotonicTime.distant_future()
  hold = @policy.hold else return next
  patience = @policy.patience()
  for village, silence in @absences.silences {
    next = min(next, silence.away_at(hold.away_after, @policy.ack_timeout) else next)
    if not silence.is_away { continue }
    for waiting in @queues.by_destination.get(village) else continue {
      if waiting.is_new() { continue }

      // One that isn't held had waited for a partner, and has just gone.
      next = min(next, if waiting.standing is :held { waiting.held_until(patience) } else { now })
    }
  }

  next
}

// Drops the packets that have used up their attempts or their hold. Call this before `transmit`.
pub fn Relay.give_up(edit self, heard_until: MonotonicTime) -> List<PacketId> {
  // It's just those whose last attempt has gone unanswered, or that are held and were taken too
  // long ago, and it returns each of them once.
  claim every id: PacketId {
    if (old @queues).get(id) is some(waiting)
        and ((waiting.attempts >= @policy.max_attempts and waiting.due <= heard_until)
          or (waiting.standing is :held
            and waiting.taken_at + (@policy.hold?.limit else forever) <= heard_until)) {
      result.has(id) and @queues.get(id) is none
    } else {
      not result.has(id) and @queues.get(id) == (old @queues).get(id)
    }
  }

  claim queues.are_distinct(result) and @totals.given_up == old @totals.given_up + result.size

  ids = @queues.give_up(@policy.patience(), heard_until)
  @totals.given_up += ids.size
  for id in ids { @fates.end(id, :given_up, heard_until) }
  ids
}

// Says whether this frame would leave every packet that has waited time to start by its limit.
fn Relay.has_room_for(self, group: [Waiting], notices: NoticeBytes, now: MonotonicTime) -> Bool {
  claim if result and group.size <= max_labels { @is_harmless(group, notices, now) }

  length = @length_of(group, notices)
  proof @slack_is_harmless(group.map(waiting => waiting.packet.id), Burst { start: now, length })
  @schedule.has_room_for(group.map(waiting => waiting.packet.id), length, @airtime, now)
}

// A group that may be broadcast now.
spec fn Relay.may_send(
  self,
  group: [Waiting],
  heard_until: MonotonicTime,
  now: MonotonicTime,
) -> Bool {
  group.size <= max_labels
    and partners.is_sendable(group, heard_until)
    and partners.is_decodable(group, @inventory, now)
    and partners.is_new_combination(group)
    and every member in group { @queues.has(member) }
}

spec fn Relay.may_lead(self, lead: PacketId?, heard_until: MonotonicTime) -> Bool {
  lead is some(id) and @queues.get(id) is some(waiting) and waiting.is_ready(heard_until)
}

fn Relay.with_partners(
  self,
  lead: PacketId?,
  heard_until: MonotonicTime,
  now: MonotonicTime,
) -> List<Waiting> {
  proved require @may_lead(lead, heard_until)
  claim never panics
  claim @may_send(result, heard_until, now) and result.size > 0 and result[0].packet.id == lead

  id = lead else panic("a group has a lead")
  waiting = @queues.find(id) else panic("the lead is queued")
  partners.gather(waiting, @queues, @inventory, heard_until, now)
}

// Returns the lead, with its partners unless they'd make a packet that has waited late.
fn Relay.with_harmless_partners(
  self,
  lead: PacketId?,
  heard_until: MonotonicTime,
  now: MonotonicTime,
) -> List<Waiting> {
  proved require @may_lead(lead, heard_until)
  claim @may_send(result, heard_until, now) and result.size > 0 and result[0].packet.id == lead
  claim result.size == 1 or @has_room_for(result, 0, now)

  var group = @with_partners(lead, heard_until, now)
  if not @has_room_for(group, 0, now) { group.truncate(1) }
  group
}

fn Relay.oldest_in_backlog(self, heard_until: MonotonicTime) -> PacketId? {
  claim if result is some(id) { @queues.get(id)?.standing == :backlog }
  claim every id: PacketId {
    if @queues.get(id) is some(waiting)
        and waiting.standing is :backlog
        and waiting.is_ready(heard_until) {
      result is not none
    }
  }

  partners.oldest_in_backlog(@queues, heard_until)?.packet.id
}

// Returns the packets to send now, if no packet that has waited stands in the way. A backlog leaves
// its partners behind, if need be, so as not to miss its turn.
fn Relay.usual_group(self, heard_until: MonotonicTime, now: MonotonicTime) -> List<Waiting> {
  if @turns.backlog_passes >= max_backlog_passes
      and @oldest_in_backlog(heard_until) is some(oldest) {
    return @with_harmless_partners(oldest, heard_until, now)
  }

  partners.choose(@queues, @inventory, heard_until, now)
}

// Returns as many as fit in a frame. Receipts come first, since they let senders take more input.
fn Relay.owed_notices(self) -> Notices {
  receipts = @owed_receipts.first_items(max_receipts)
  Notices { receipts, news: @fates.next_news(max(max_news - receipts.size, 0)) }
}

// An empty group stands for a frame of notices, so those can't be left out of it.
fn Relay.notices_alone(self, group: [Waiting]) -> NoticeBytes {
  if group.is_empty() { @owed_notices().size() } else { 0 }
}

// Returns the first packet that has waited, with its partners unless they'd make another late.
fn Relay.first_in_line(self, heard_until: MonotonicTime, now: MonotonicTime) -> List<Waiting> {
  proved require @schedule.first_that_waited() is some(id) and @schedule.get(id) is not none
  claim @may_send(result, heard_until, now) and result.size > 0
  claim @schedule.first_that_waited() == result[0].packet.id
  claim result.size == 1 or @has_room_for(result, 0, now)

  @with_harmless_partners(@schedule.first_that_waited(), heard_until, now)
}

// Returns the group, unless it would make a packet that has waited late. The first of those then
// goes instead, and alone if it has to.
fn Relay.give_way(
  self,
  take group: List<Waiting>,
  heard_until: MonotonicTime,
  now: MonotonicTime,
) -> List<Waiting> {
  proved require @may_send(group, heard_until, now)
  claim @may_send(result, heard_until, now)
  claim if @has_room_for(old group, @notices_alone(old group), now) {
    result == old group
  } else {
    result.size > 0
      and @schedule.first_that_waited() == result[0].packet.id
      and (result.size == 1 or @has_room_for(result, 0, now))
  }

  if @has_room_for(group, @notices_alone(group), now) {
    group
  } else {
    @first_in_line(heard_until, now)
  }
}

// Notices lengthen a frame, so they may have to stay for a later one.
fn Relay.notices_for(self, group: [Waiting], now: MonotonicTime) -> Notices {
  owed = @owed_notices()
  if owed.size() == 0 or @has_room_for(group, owed.size(), now) { owed } else { Notices {} }
}

// Returns the packets to send on a free radio, or none if it's better to wait.
fn Relay.next_group(self, heard_until: MonotonicTime, now: MonotonicTime) -> List<Waiting>? {
  var wanted = @usual_group(heard_until, now)
  if wanted.is_empty() and @owed_notices().size() == 0 {
    if @schedule.may_wait(@airtime, now) { return none }
    wanted = @with_partners(@schedule.first(), heard_until, now)
  }

  @give_way(wanted, heard_until, now)
}

pub spec fn Relay.is_call_sign_due(self, now: MonotonicTime) -> Bool {
  @policy.identity is not none and now >= @call_sign_due
}

// The most frames that may go before a call sign that's due.
pub spec fn Relay.turns_ahead_of_call_sign(self) -> Int {
  @schedule.waited().size + if @turns.has_just_identified { 1 } else { 0 }
}

// The call sign doesn't take two turns running while anything else is ready. If airtime is short,
// it may be due every time that the radio is free, and then no packet would ever go.
fn Relay.is_call_signs_turn(self, heard_until: MonotonicTime, now: MonotonicTime) -> Bool {
  if now < @call_sign_due { return false }
  not @turns.has_just_identified
    or (@usual_group(heard_until, now).is_empty() and @owed_notices().size() == 0)
}

fn Relay.has_room_to_identify(self, call_sign: CallSign, now: MonotonicTime) -> Bool {
  @schedule.has_room_for([], time_to_identify(call_sign, @airtime.allowance), @airtime, now)
}

// In its turn, the call sign goes unless it would make a packet that has waited late.
fn Relay.next_choice(self, heard_until: MonotonicTime, now: MonotonicTime) -> Choice? {
  if @policy.identity is some(identity) and @is_call_signs_turn(heard_until, now) {
    if @has_room_to_identify(identity.call_sign, now) { return :call_sign(identity) }
    return :group(@first_in_line(heard_until, now))
  }

  :group(try @next_group(heard_until, now))
}

// The backlog's count starts afresh when its oldest packet goes, or if there's no backlog.
fn Relay.turns_after(self, choice: Choice, heard_until: MonotonicTime) -> Turns {
  var backlog_passes = @turns.backlog_passes
  if choice is :group(group) and not group.is_empty() {
    is_passed = @oldest_in_backlog(heard_until) is some(oldest)
      and group.all(waiting => waiting.packet.id != oldest)
    backlog_passes = if is_passed { min(backlog_passes + 1, max_backlog_passes) } else { 0 }
  }

  Turns { backlog_passes, has_just_identified: choice is :call_sign(_) }
}

// Returns what `transmit` would send now, so that it can be saved first.
pub fn Relay.upcoming(self, heard_until: MonotonicTime, now: MonotonicTime) -> Outgoing? {
  if not @airtime.is_free(now) { return none }
  choice = try @next_choice(heard_until, now)
  turns = @turns_after(choice, heard_until)
  match choice {
    :call_sign(identity) => Outgoing {
      packets: [],
      length: time_to_identify(identity.call_sign, @airtime.allowance),
      turns,
    }
    :group(group) => Outgoing {
      packets: group.map(waiting => waiting.packet),
      length: @length_of(group, @notices_for(group, now).size()),
      turns,
    }
  }
}

// Returns the frame to put on the air now, if there is one, and counts it as sent.
pub fn Relay.transmit(edit self, heard_until: MonotonicTime, now: MonotonicTime) -> Frame? {
  require heard_until <= now

  // Each receiver is known to have all the other packets, because it has said so itself.
  claim if result is some(:broadcast(sent)) {
    every i in 0..sent.mix.labels.size, j in 0..sent.mix.labels.size {
      i == j
        or (@inventory.has(sent.mix.labels[i].id.to, sent.mix.labels[j].id, now)
          and is_vouched_for(
            @inventory.frames,
            sent.mix.labels[i].id.to,
            sent.mix.labels[j].id,
            now,
          ))
    }
  }

  // What's sent is a mix of queued packets, which is what `mix.decoding_is_exact` is about.
  claim if result is some(:broadcast(sent)) {
    any chosen: [Waiting] {
      sent.mix.is_mix_of(chosen.map(waiting => waiting.packet))
        and every waiting in chosen { (old @queues).has(waiting) }
    }
  }

  // Every packet stays queued. One that's sent wasn't held or waiting for an acknowledgment, and is
  // due again when the time for that has run out.
  claim every id: PacketId {
    if result is some(:broadcast(sent)) and sent.ids().has(id) {
      (old @queues).get(id) is some(before)
        and before.standing is not :held
        and (before.attempts == 0 or before.due <= heard_until)
        and @queues.get(id) is some(after)
        and after.attempts == before.attempts + 1
        and after.due
          == now + time_on_air(sent.size(), @airtime.allowance.bit_rate) + @policy.ack_timeout
    } else {
      @queues.get(id) == (old @queues).get(id)
    }
  }

  // After `hold`, no packet goes to a village that's away, unless it has waited for a partner.
  claim if result is some(:broadcast(sent)) and (old self).has_held() {
    every id in sent.ids() {
      not (old @absences).is_away(id.to) or (old @schedule).get(id)?.has_waited == true
    }
  }

  claim @carried
    == if result is some(:broadcast(sent)) { old @carried + [sent.ids()] } else { old @carried }

  // It's the frame that `upcoming` foretold, so what's saved is what's sent.
  claim if result is some(:broadcast(sent)) {
    (old self).upcoming(heard_until, now) is some(frame)
      and sent.mix.is_mix_of(frame.packets)
      and frame.turns == @turns
      and frame.length == time_on_air(sent.size(), @airtime.allowance.bit_rate)
  }

  // No packet meets an old partner, even one from an earlier run.
  claim if result is some(:broadcast(sent)) {
    every a in sent.ids(), b in sent.ids() {
      a == b or ((old @queues).get(a) is some(before) and not before.mixed_with.has(b))
    }
  }

  // A receipt makes the sender forget a packet, so it's never for one that the relay hasn't taken,
  // or has neither broadcast nor held.
  claim if result is some(:broadcast(sent)) {
    every id in sent.receipts {
      @ever_taken.has(id) and (old @queues).get(id)?.is_new() != true
    }
  }

  // Nor is news, and none says that a packet was delivered unless its destination has said so.
  claim if result is some(:broadcast(sent)) {
    every news in sent.news {
      (news.fate is :unknown
          or (@ever_taken.has(news.id) and (old @queues).get(news.id)?.is_new() != true))
        and (news.fate is not :delivered or @was_acknowledged(news.id))
    }
  }

  // Every frame is charged to the allowance.
  claim result is none | some(:broadcast(_) | :call_sign(_))
  claim if result is some(:broadcast(sent)) {
    @airtime.history
      == old @airtime.history
        + [Burst { start: now, length: time_on_air(sent.size(), @airtime.allowance.bit_rate) }]
  }

  claim if result is some(:call_sign(call_sign)) {
    length = time_on_air(call_sign_size(call_sign), @airtime.allowance.bit_rate)
    @airtime.history == old @airtime.history + [Burst { start: now, length }]
      and (old self).upcoming(heard_until, now) == Outgoing { packets: [], length, turns: @turns }
      and (old @schedule).is_cleared_by([], now + length)
  }

  // It sends only its own call sign, and only when that's due, which is next an interval later.
  claim if result is some(:call_sign(call_sign)) {
    @policy.identity is some(identity)
      and call_sign == identity.call_sign
      and now >= old @call_sign_due
      and @call_sign_due == now + identity.interval
      and @totals.call_signs == old @totals.call_signs + 1
  } else {
    @call_sign_due == old @call_sign_due and @totals.call_signs == old @totals.call_signs
  }

  // No traffic can keep the call sign off the air. Once it's due, a free radio sends it, or else a
  // frame that brings its turn nearer.
  claim if (old self).is_call_sign_due(now) and result is not some(:call_sign(_)) {
    if (old @airtime).is_free(now) {
      result is not none and @turns_ahead_of_call_sign() < (old self).turns_ahead_of_call_sign()
    } else {
      @turns_ahead_of_call_sign() == (old self).turns_ahead_of_call_sign()
    }
  }

  // Once any packet's wait has ended, it goes if the radio is free, or one that's as late does, or
  // the first of those that have waited for a partner. A backlog gives way to any other until it's
  // its turn. The call sign may go first, but never twice running. The wait for an acknowledgment
  // only ends once all that arrived during it has been heard.
  claim every _, queue in old @queues.by_destination {
    every waiting in queue {
      if waiting.is_ready(heard_until) and waiting.due <= now and (old @airtime).is_free(now) {
        if result is some(:call_sign(_)) {
          not old @turns.has_just_identified
        } else {
          result is some(:broadcast(sent)) and sent.mix.labels.size > 0 and any lead: Waiting {
            (old @queues).has(lead)
              and (waiting.standing is :backlog
                or (lead.standing is :ordinary and lead.due <= waiting.due)
                or (old @schedule).first_that_waited() == lead.packet.id
                or (old @turns.backlog_passes >= 4
                  and (old self).oldest_in_backlog(heard_until) == lead.packet.id))
              and sent.mix.labels[0].id == lead.packet.id
          }
        }
      }
    }
  }

  claim @turns.has_just_identified
    == if (old @airtime).is_free(now) {
      result is some(:call_sign(_))
    } else {
      old @turns.has_just_identified
    }

  // No traffic can keep a backlog off the air. Each broadcast that passes it is counted, and after
  // four, only a packet that has waited may.
  claim if (old self).oldest_in_backlog(heard_until) is some(oldest) {
    if result is some(:broadcast(sent)) and sent.ids().size > 0 {
      if sent.ids().has(oldest) {
        @turns.backlog_passes == 0
      } else {
        @turns.backlog_passes == min(old @turns.backlog_passes + 1, 4)
          and (old @turns.backlog_passes < 4
            or (old @schedule).first_that_waited() == sent.ids()[0])
      }
    } else {
      @turns.backlog_passes == old @turns.backlog_passes
    }
  }

  // The usual choice is only set aside if it would make a packet that has waited late, or to make
  // way for the call sign.
  spec usual = (old self).usual_group(heard_until, now)
  claim if result is some(:broadcast(sent))
      and usual.size > 0
      and (old self).has_room_for(usual, 0, now) {
    sent.ids() == usual.map(waiting => waiting.packet.id)
      or ((old self).is_call_sign_due(now) and (old @schedule).first_that_waited() == sent.ids()[0])
  }

  claim @has_acted_at(now)
  claim @wakes.late_micros
    == if result is none and (old @airtime).is_free(now) {
      0
    } else {
      (old @wakes).late_micros_at(now, @policy.wake_margin)
    }

  // No frame keeps the radio past the limit of a packet that has waited, unless it only carries the
  // first of those. That one's time was set aside when the relay chose to wait.
  claim if result is some(:broadcast(sent)) {
    (old @schedule).is_cleared_by(
      sent.ids(),
      now + time_on_air(sent.size(), @airtime.allowance.bit_rate),
    )
      or (sent.mix.labels.size == 1
        and sent.receipts.is_empty()
        and sent.news.is_empty()
        and (old @schedule).first_that_waited() == sent.mix.labels[0].id)
  }

  // If it's silent when it could transmit, every packet in the schedule counts as having waited.
  claim if result is none and (old @airtime).is_free(now) {
    every departure in @schedule.departures { departure.has_waited }
  }

  // A broadcast saves a transmission for each packet after its first.
  claim @totals.saved() - (old @totals).saved()
    == if result is some(:broadcast(sent)) { max(sent.mix.labels.size - 1, 0) } else { 0 }

  // The plan allowed for this wake to be late, so it's only put off by what overran the margin.
  spec late_micros = @wakes.late_micros_at(now, @policy.wake_margin)
  proof @woken_at(now)
  @wakes = proof_only(Wakes { asked: now - @policy.wake_margin, late_micros })

  if not @airtime.is_free(now) {
    proof @may_sleep_while_busy(now)
    @wakes = proof_only(Wakes { asked: now, late_micros })
    return none
  }

  choice = @next_choice(heard_until, now) else {
    @turns = Turns {}
    @schedule.wait(@airtime, now)
    prove @schedule.waited() == @schedule.departures
    @wakes = proof_only(Wakes { asked: now, late_micros: 0 })
    return none
  }

  @turns = @turns_after(choice, heard_until)
  match choice {
    :call_sign(identity) => @identify(identity, now)
    :group(group) => {
      notices = @notices_for(group, now)
      proof @first_may_go(group, heard_until, now)
      @owed_receipts.remove_range(0, notices.receipts.size)
      @fates.note_told(notices.news.size)
      :broadcast(@send(group, notices, heard_until, now))
    }
  }
}

// Builds the call sign's frame, and counts it as sent.
fn Relay.identify(edit self, identity: Identity, now: MonotonicTime) -> Frame {
  proved require @has_room_to_identify(identity.call_sign, now)

  spec length = time_to_identify(identity.call_sign, @airtime.allowance)
  proof @slack_is_harmless([], Burst { start: now, length })
  prove @schedule.left_by([]) == @schedule.waited()
  @wakes = proof_only(Wakes { ..@wakes, asked: now })
  @totals.airtime += @airtime.spend(call_sign_size(identity.call_sign), now)
  @totals.call_signs += 1
  @call_sign_due = now + identity.interval
  :call_sign(identity.call_sign)
}

// Builds the frame, and counts it as sent.
fn Relay.send(
  edit self,
  group: [Waiting],
  notices: Notices,
  heard_until: MonotonicTime,
  now: MonotonicTime,
) -> Broadcast {
  proved require @may_send(group, heard_until, now)
  proved require @is_harmless(group, notices.size(), now)
  claim @wakes == Wakes { ..old @wakes, asked: now } and not @airtime.is_free(now)
  spec ids = group.map(waiting => waiting.packet.id)
  claim result.mix.is_mix_of(group.map(waiting => waiting.packet))
    and result.receipts == notices.receipts
    and result.news == notices.news
  claim result.ids() == ids and @carried == old @carried + [ids]
  claim result.mix.bytes.size == (group.map(waiting => waiting.packet.payload.size).max() else 0)
  claim @airtime.history
    == old @airtime.history
      + [Burst { start: now, length: time_on_air(result.size(), @airtime.allowance.bit_rate) }]
  claim @totals.saved() == (old @totals).saved() + max(group.size - 1, 0)
  claim @schedule.waited().size <= (old @schedule).waited().size
  claim if group.size > 0 and (old @schedule).first_that_waited() == group[0].packet.id {
    @schedule.waited().size < (old @schedule).waited().size
  }

  claim every id: PacketId {
    if ids.has(id) {
      (old @queues).get(id) is some(before)
        and @queues.get(id) is some(after)
        and after.follows(
          before,
          ids,
          now + time_on_air(result.size(), @airtime.allowance.bit_rate) + @policy.ack_timeout,
        )
    } else {
      @queues.get(id) == (old @queues).get(id)
    }
  }

  mix = Mix.of(group.map(waiting => waiting.packet))
  broadcast = Broadcast { mix, receipts: notices.receipts, news: notices.news }
  carried = group.map(waiting => waiting.packet.id)
  @carried = proof_only(@carried + [carried])
  @wakes = proof_only(Wakes { ..@wakes, asked: now })
  length = @airtime.spend(broadcast.size(), now)
  @queues.mark_sent(carried, now + length + @policy.ack_timeout)
  proof @schedule.leaves_fewer(carried)
  @schedule.remove_all(carried)
  if @policy.hold is some(hold) {
    for id in carried { @absences.count(id.to, now + length, hold.away_after) }
  }

  @totals.airtime += length
  @totals.carried += group.size
  if group.is_empty() { @totals.receipt_frames += 1 } else { @totals.broadcasts += 1 }
  broadcast
}

// As `transmit` leaves it: the radio isn't free, or else all the new packets are waiting.
pub spec fn Relay.has_acted_at(self, now: MonotonicTime) -> Bool {
  @wakes.asked == now and (not @airtime.is_free(now) or @schedule.is_waiting(now))
}

// After `transmit`, returns when to call it again if no frame is heard first. Only `wakes` changes.
pub fn Relay.next_wake(edit self, now: MonotonicTime) -> MonotonicTime {
  // The relay never sleeps through the end of a packet's wait, unless it can't transmit then.
  claim every _, queue in @queues.by_destination {
    every waiting in queue {
      waiting.standing is :held or result <= max(waiting.due, @airtime.free_at)
    }
  }

  // Nor does it sleep through the time for its call sign.
  claim @policy.identity is none or result <= max(@call_sign_due, @airtime.free_at)

  // It's back as soon as the radio is, so that no packet waits without being marked.
  claim if not @airtime.is_free(now) { result == @airtime.free_at }

  // That's early enough for all the packets that have waited, by the first claim on Relay.
  claim if (old self).has_acted_at(now) { @wakes.asked == max(now, result) }
  claim @wakes.late_micros == old @wakes.late_micros
  claim identical(self, Relay { ..old self, wakes: @wakes })

  wake = @wake_time(now)
  @wakes =
    proof_only(if @has_acted_at(now) { Wakes { ..@wakes, asked: max(now, wake) } } else { @wakes })
  wake
}

fn Relay.wake_time(self, now: MonotonicTime) -> MonotonicTime {
  claim if @has_acted_at(now) { @is_on_course(max(now, result), @wakes.late_micros) }

  proof @may_sleep_while_busy(now)
  if not @airtime.is_free(now) { return @airtime.free_at }
  leave_by = @schedule.leave_by(@airtime.allowance)
  next = @queues.most_urgent(waiting => waiting.standing is not :held)
  var wake = min(next?.due else leave_by, leave_by)
  if @policy.identity is not none { wake = min(wake, @call_sign_due) }
  proof @may_sleep_while_waiting(now, wake, leave_by)
  wake
}

// A packet that has waited is never past its limit while it's yet to go, and so when it starts, by
// more than the relay's wakes have overrun the margin. If none has, it isn't late at all.
pub proof fn Relay.keeps_limits(self, id: PacketId, now: MonotonicTime) {
  require @schedule.get(id) is some(departure) and departure.has_waited
  claim @queues.get(id) is some(waiting)
    and micros(now) <= micros(waiting.due) + @wakes.late_micros_at(now, @policy.wake_margin)

  @woken_at(now)
  plan.none_is_late(
    @schedule.waited(),
    @airtime.history,
    @airtime.allowance,
    micros(now - @policy.wake_margin),
    @wakes.late_micros_at(now, @policy.wake_margin),
  )
}

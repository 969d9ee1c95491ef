// What the relay does with each frame that it hears.
part of relay

const sweep_interval = 1m

spec fn acknowledges(frame: Frame, id: PacketId) -> Bool {
  frame is :ack(ack) and ack.id == id and ack.station.village == id.to
}

spec fn Relay.was_acknowledged(self, id: PacketId) -> Bool {
  any heard in @inventory.frames { acknowledges(heard.frame, id) }
}

// An offer is taken unless it has been before, or its queue is full.
spec fn Relay.accepts(self, id: PacketId) -> Bool {
  not @ever_taken.has(id) and (@queues.by_destination.get(id.to)?.size else 0) < max_queue_size
}

pub fn Relay.hear(edit self, frame: Frame, now: MonotonicTime) {
  claim @inventory.frames == old @inventory.frames + [Heard { frame, time: now }]

  // A packet joins its queue with the earlier of the two limits, and leaves when its destination
  // acknowledges it. No frame changes the queues in any other way.
  claim every id: PacketId {
    if frame is :offer(offer) and offer.packet.id == id and (old self).accepts(id) {
      @queues.get(id) == Waiting {
        packet: offer.packet,
        taken_at: max(now, old @last_taken_at + 1us),
        due: min(now + @policy.max_wait, now + Int(offer.max_wait_ms) * 1ms),
      }
    } else {
      @ever_taken.has(id) == (old @ever_taken).has(id)
        and @queues.get(id) == if acknowledges(frame, id) { none } else { (old @queues).get(id) }
    }
  }

  // Any frame brings its village back, and no other.
  claim every village: VillageId {
    @absences.is_away(village)
      == ((old @absences).is_away(village) and frame.sender()?.village != village)
  }

  claim @totals.given_up == old @totals.given_up
  claim @totals.delivered - old @totals.delivered == max((old @queues).count() - @queues.count(), 0)

  if now >= @next_sweep {
    @inventory.forget_expired(now)
    @fates.forget_expired(now)
    @next_sweep = now + sweep_interval
  }

  @inventory.hear(frame, now)
  if frame.sender() is some(station) { @absences.heard_from(station.village) }
  match frame {
    :ack(ack) => @acknowledge(ack.id, now)
    :offer(offer) => @consider(offer, now)
    :ask(question) => for id in question.ids { @fates.answer(id, question.is_known_held, now) }
    :hello(_) | :overheard(_) => {}
    :broadcast(_) | :call_sign(_) => {}  // Its own echo, or another relay.
  }
}

fn Relay.acknowledge(edit self, id: PacketId, now: MonotonicTime) {
  proved require @was_acknowledged(id)

  proof @any_may_leave()
  @schedule.remove(id)
  if not @queues.remove(id) { return }
  @totals.delivered += 1
  @fates.end(id, :delivered, now)
}

fn Relay.consider(edit self, offer: Offer, now: MonotonicTime) {
  id = offer.packet.id
  if @ever_taken.has(id) {
    // Hearing its packet in a broadcast is the sender's usual receipt, and costs no airtime.
    is_new = @queues.find(id) is some(waiting) and waiting.is_new()
    if not is_new { @owed_receipts.push_unique(id) }
    if offer.is_tracked { @fates.answer(id, false, now) }
    return
  }

  limit = min(@policy.max_wait, Int(offer.max_wait_ms) * 1ms)

  // A backlog goes by these times, and several frames may be read within one tick of the clock.
  taken_at = max(now, @last_taken_at + 1us)
  if @queues.add(offer.packet, taken_at, now + limit) {
    // The wake for this packet may come late, and then its frame ends that much later too.
    margin = @policy.wake_margin
    @schedule.add(id, now + limit - margin, time_alone(offer.packet, @airtime.allowance) + margin)
    _ = @ever_taken.add(id)
    @last_taken_at = taken_at
    @totals.taken += 1
    if offer.is_tracked { @fates.track(id, false) }
  }
}

// A village's rules: it offers packets to the relay, keeps what it overhears, and decodes mixes.
// The caller passes in each frame and the time, and does the transmitting.
import ./identity { CallSign }
import ./mix { Mix, extracts_original }
import ./packet { Originals, Packet, PacketId, Payload, Station, VillageId }
import ./pool { Pool }
import ./seen { Seen }
import ./wire { Ack, Frame, Offer }

// A village takes no more input while this many packets are unconfirmed, so that it doesn't run
// ahead of the relay's airtime.
const max_unconfirmed = 16
const max_backoff = 8
const sweep_interval = 1m

// A line of the village's input.
pub data Message {
  to: VillageId,
  payload: Payload,
  max_wait_ms: u16 = u16.max_value(),
  is_tracked: Bool = false,
}

// A packet that the relay isn't yet known to have forwarded.
pub data Unconfirmed { offer: Offer, offer_at: MonotonicTime, backoff: Int = 1 }

// The delivery has to be handed over before the reply is sent, since that acknowledges it.
pub data Reaction {
  delivery: Packet? = none,
  reply: Frame? = none,
  new_call_sign: CallSign? = none,
}

pub type Village {
  pub readonly station: Station,
  pub readonly unconfirmed: List<Unconfirmed> = [],
  pub readonly pool: Pool = Pool.new(),
  pub readonly delivered: Seen = Seen.new(),
  pub readonly last_call_sign: CallSign? = none,
  resend_after: Duration,
  next_numbers: Map<VillageId, u32> = Map(),
  next_sweep: MonotonicTime = MonotonicTime.distant_past(),
}
  // It offers only its own packets, and never gives two of them the same id.
  claim every pending in @unconfirmed {
    pending.offer.packet.id.from == @station
      and pending.offer.packet.id.number < (@next_numbers.get(pending.offer.packet.id.to) else 0)
  }

  claim every i in 0..@unconfirmed.size, j in 0..i {
    @unconfirmed[i].offer.packet.id != @unconfirmed[j].offer.packet.id
  }

  claim every method { @station == old @station }
  claim every method {
    every to, number in old @next_numbers { (@next_numbers.get(to) else 0) >= number }
  }

  // `hear` and `transmit` have their own claims about these.
  claim every pub method except [hear, transmit] { identical(@pool, old @pool) }
  claim every pub method except [hear] { identical(@delivered, old @delivered) }
  claim every pub method except [hear] { @last_call_sign == old @last_call_sign }

pub fn Village.new(station: Station, resend_after: Duration) -> Village {
  Village { station, resend_after }
}

pub fn Village.has_room(self) -> Bool { @unconfirmed.size < max_unconfirmed }

pub fn Village.is_confirmed(self, id: PacketId) -> Bool {
  @unconfirmed.all(pending => pending.offer.packet.id != id)
}

// Returns the id that the next packet for this destination will have.
pub fn Village.next_id(self, to: VillageId) -> PacketId {
  PacketId { from: @station, to, number: @next_numbers.get(to) else 0 }
}

pub fn Village.submit(edit self, message: Message, now: MonotonicTime) {
  // The message becomes one more packet, which is due to be offered at once.
  claim @unconfirmed.last() is some(added)
    and @unconfirmed == old @unconfirmed + [added]
    and added.offer.packet.id == (old self).next_id(message.to)
    and added.offer.packet.payload == message.payload
    and added.offer.max_wait_ms == message.max_wait_ms
    and added.offer.is_tracked == message.is_tracked
    and added.offer_at == now

  id = @next_id(message.to)
  @next_numbers[message.to] = id.number + 1

  offer = Offer {
    packet: Packet { id, payload: message.payload },
    max_wait_ms: message.max_wait_ms,
    is_tracked: message.is_tracked,
  }

  @unconfirmed.push(Unconfirmed { offer, offer_at: now })
}

// Returns the offers to put on the air now. It never gives up, since a solar relay may be down all
// night.
pub fn Village.transmit(edit self, now: MonotonicTime) -> List<Offer> {
  // The relay takes an offer as a promise to keep the packet, so it has to be one.
  claim every offer in result {
    offer.packet.id.from == @station
      and @pool.promises(offer.packet.id, now)
      and @pool.kept[offer.packet.id].payload == offer.packet.payload
  }

  claim @pool.honors(old @pool, now)
  claim every originals: Originals {
    if (old @pool).has_only(originals)
        and every offer in result { is_faithful(:offer(offer), originals) } {
      @pool.has_only(originals)
    }
  }

  // Exactly the offers that are due are made, and none is dropped.
  claim result
    == (old @unconfirmed).filter(pending => pending.offer_at <= now).map(pending => pending.offer)
  claim @unconfirmed.map(pending => pending.offer)
    == (old @unconfirmed).map(pending => pending.offer)

  if now >= @next_sweep {
    @pool.forget_expired(now)
    @next_sweep = now + sweep_interval
  }

  var offers = List<Offer>()
  for edit pending in @unconfirmed {
    if pending.offer_at > now { continue }
    pending.offer_at = now + @resend_after * pending.backoff
    pending.backoff = min(pending.backoff * 2, max_backoff)
    @pool.keep(pending.offer.packet, now)  // Each offer renews the promise to keep the packet.
    offers.push(pending.offer)
  }

  offers
}

pub fn Village.next_wake(self) -> MonotonicTime {
  @unconfirmed.map(pending => pending.offer_at).min() else MonotonicTime.distant_future()
}

spec fn confirms(frame: Frame, id: PacketId) -> Bool {
  match frame {
    :ack(ack) => ack.id == id and ack.station.village == id.to
    :broadcast(broadcast) => broadcast.receipts.has(id)
      or any label in broadcast.mix.labels { label.id == id }
      or any news in broadcast.news { news.id == id and news.fate is not :unknown }
    :hello(_) | :overheard(_) | :offer(_) | :ask(_) | :call_sign(_) => false
  }
}

// Whatever packets the frame carries are the originals, alone or in a mix.
spec fn is_faithful(frame: Frame, originals: Originals) -> Bool {
  match frame {
    :offer(offer) => originals.get(offer.packet.id) == offer.packet.payload
    :broadcast(broadcast) => broadcast.mix.is_of_originals(originals)
    :hello(_) | :ack(_) | :overheard(_) | :ask(_) | :call_sign(_) => true
  }
}

// The label is the mix's only one for this village, which has all the others.
spec fn Village.can_decode(self, mix: Mix, own: Int) -> Bool {
  0 <= own < mix.labels.size and every i, label in mix.labels {
    if i == own {
      label.id.to == @station.village
    } else {
      label.id.to != @station.village and @pool.has(label.id)
    }
  }
}

pub fn Village.hear(edit self, frame: Frame, now: MonotonicTime) -> Reaction {
  // What it delivers has the original bytes and length, and so has what it keeps to decode with.
  claim every originals: Originals {
    if (old @pool).has_only(originals) and is_faithful(frame, originals) {
      @pool.has_only(originals)
        and if result.delivery is some(packet) { originals.get(packet.id) == packet.payload }
    }
  }

  // If it has the rest of a mix, it does deliver its packet, and acknowledges it.
  claim if frame is :broadcast(broadcast) {
    every own, label in broadcast.mix.labels {
      if (old self).can_decode(broadcast.mix, own) {
        @delivered.has(label.id)
          and result.reply is some(:ack(ack))
          and ack.station == @station
          and ack.id == label.id
      }
    }
  }

  // Only its own packets are delivered, and none of them twice.
  claim if result.delivery is some(packet) {
    packet.id.to == @station.village and not (old @delivered).has(packet.id)
  }

  claim every id: PacketId {
    @delivered.has(id) == ((old @delivered).has(id) or result.delivery?.id == id)
  }

  // It only acknowledges what it has delivered, and only reports what it will keep.
  claim match result.reply {
    some(:ack(ack)) => ack.station == @station and @delivered.has(ack.id)
    some(:overheard(kept)) => kept.station == @station and @pool.promises(kept.id, now)
    some(:hello(station)) => station == @station
    some(:offer(_) | :broadcast(_) | :ask(_) | :call_sign(_)) => false
    none => true
  }

  claim @pool.honors(old @pool, now)

  // A call sign is passed on just when it differs from the last, and isn't delivered or answered.
  claim if frame is :call_sign(heard) {
    @last_call_sign == heard
      and result
        == if old @last_call_sign == heard {
          Reaction {}
        } else {
          Reaction { new_call_sign: heard }
        }
  } else {
    @last_call_sign == old @last_call_sign and result.new_call_sign is none
  }

  // It goes on offering a packet until it hears that the packet has got further.
  claim @unconfirmed
    == (old @unconfirmed).filter(pending => not confirms(frame, pending.offer.packet.id))

  match frame {
    :offer(offer) if offer.packet.id.from != @station => @receive(offer.packet, now)
    :ack(ack) => {
      @confirm([ack.id])
      Reaction {}
    }
    :broadcast(broadcast) => {
      known = broadcast.news.filter(news => news.fate is not :unknown).map(news => news.id)
      prove every id: PacketId {
        confirms(frame, id) == (broadcast.ids() + broadcast.receipts + known).has(id)
      }

      @confirm(broadcast.mix.labels.map(label => label.id) + broadcast.receipts + known)
      @decode(broadcast.mix, now)
    }
    :call_sign(call_sign) if @last_call_sign != call_sign => {
      @last_call_sign = call_sign
      Reaction { new_call_sign: call_sign }
    }
    :hello(_) | :overheard(_) | :offer(_) | :ask(_) | :call_sign(_) => Reaction {}
  }
}

fn Village.confirm(edit self, ids: [PacketId]) {
  claim @unconfirmed == (old @unconfirmed).filter(pending => not ids.has(pending.offer.packet.id))

  @unconfirmed.retain(pending => not ids.has(pending.offer.packet.id))
}

fn Village.decode(edit self, mix: Mix, now: MonotonicTime) -> Reaction {
  prove every wanted in 0..mix.labels.size, originals: Originals {
    if mix.is_of_originals(originals) and @pool.has_only(originals) {
      if mix.extract(wanted, @pool) is some(packet) { originals.get(packet.id) == packet.payload }
    }
  } by {
    extracts_original(mix, wanted, @pool, originals)
  }

  if mix.labels.find_where(label => label.id.to == @station.village) is some(own) {
    id = mix.labels[own].id
    if @delivered.has(id) {
      return Reaction { reply: :ack(Ack { station: @station, id }) }
    }

    // The relay can only be wrong about what this village has if it has missed a restart.
    packet = mix.extract(own, @pool) else return Reaction { reply: :hello(@station) }
    return @receive(packet, now)
  }

  // Another village's packet is worth keeping, since its retry could then share a broadcast.
  unknown = mix.labels.find_where(label => not @pool.has(label.id)) else return Reaction {}
  packet = mix.extract(unknown, @pool) else return Reaction {}
  @receive(packet, now)
}

fn Village.receive(edit self, packet: Packet, now: MonotonicTime) -> Reaction {
  var reaction = Reaction { reply: wire.arrival(@station, packet.id) }
  if packet.id.to != @station.village {
    @pool.keep(packet, now)
  } else if @delivered.add(packet.id) {
    reaction.delivery = packet
  }

  reaction
}

// What the relay knows that each village has. It goes by what the village itself has said, and
// never guesses that a packet was overheard.
import ./packet { PacketId, Station, VillageId }
import ./pool { keep_time }
import ./sessions { Sessions, Sighting, is_running }
import ./wire { Frame }

// The rest of the village's promise is a margin, for its report and then the mix to cross the air.
const trust_time = keep_time / 2

pub data Heard { frame: Frame, time: MonotonicTime }

spec fn Heard.sighting(self) -> Sighting? {
  match @frame {
    :hello(station) => Sighting { station, time: @time }
    :ack(ack) => Sighting { station: ack.station, time: @time }
    :overheard(overheard) => Sighting { station: overheard.station, time: @time }
    :offer(offer) => Sighting { station: offer.packet.id.from, time: @time }
    :ask(question) => Sighting { station: question.station, time: @time }
    :broadcast(_) | :call_sign(_) => none
  }
}

// The station offered the packet, or reported it. An acknowledgment promises nothing, since a
// village doesn't keep the packets that are for it.
pub spec fn is_promise(frame: Frame, station: Station, id: PacketId) -> Bool {
  match frame {
    :offer(offer) => offer.packet.id == id and id.from == station
    :overheard(overheard) => overheard.station == station and overheard.id == id
    :hello(_) | :ack(_) | :ask(_) | :broadcast(_) | :call_sign(_) => false
  }
}

// Going only by the frames that were heard, the village's running session has promised to keep the
// packet, less than five minutes ago.
pub spec fn is_vouched_for(
  frames: [Heard],
  village: VillageId,
  id: PacketId,
  now: MonotonicTime,
) -> Bool {
  opaque
  any station: Station {
    station.village == village
      and is_running(frames.filter_map(heard => heard.sighting()), station)
      and any heard in frames {
        is_promise(heard.frame, station, id) and now < heard.time + 5m
      }
  }
}

pub type Inventory {
  pub readonly sessions: Sessions = Sessions.new(),
  pub readonly trusted_until: Map<(Station, PacketId), MonotonicTime> = Map(),
  pub readonly frames: ProofOnly<List<Heard>> = proof_only([]),
}
  claim @sessions.sightings == @frames.filter_map(heard => heard.sighting())
  claim every station: Station, id: PacketId {
    if @trusted_until.get((station, id)) is some(until) {
      any heard in @frames {
        is_promise(heard.frame, station, id) and until == heard.time + trust_time
      }
    }
  }

pub fn Inventory.new() -> Inventory { Inventory {} }

pub fn Inventory.has(self, village: VillageId, id: PacketId, now: MonotonicTime) -> Bool {
  claim if result { is_vouched_for(@frames, village, id, now) }

  session = @sessions.running.get(village) else return false
  @trusted_until.get((Station { village, session }, id)) is some(until) and now < until
}

pub fn Inventory.hear(edit self, frame: Frame, now: MonotonicTime) {
  claim @frames == old @frames + [Heard { frame, time: now }]

  // A running station's promise is believed, but not for as long as the village keeps the packet.
  claim every station: Station, id: PacketId {
    if is_promise(frame, station, id) {
      not @has(station.village, id, now + keep_time)
        and if is_running(@sessions.sightings, station) and now < MonotonicTime.distant_future() {
          @has(station.village, id, now)
        }
    }
  }

  // Nothing is concluded about any other packet or station.
  claim every station: Station, id: PacketId {
    is_promise(frame, station, id)
      or @trusted_until.get((station, id)) == (old @trusted_until).get((station, id))
  }

  @frames = proof_only(@frames + [Heard { frame, time: now }])
  if frame.sender() is some(station) { @sessions.heard_from(station, now) }
  match frame {
    :offer(offer) => @trusted_until[(offer.packet.id.from, offer.packet.id)] = now + trust_time
    :overheard(overheard) => @trusted_until[(overheard.station, overheard.id)] = now + trust_time
    :hello(_) | :ack(_) | :ask(_) | :broadcast(_) | :call_sign(_) => {}
  }
}

pub fn Inventory.forget_expired(edit self, now: MonotonicTime) {
  claim @frames == old @frames

  @trusted_until.retain((_, until) => now < until)
}

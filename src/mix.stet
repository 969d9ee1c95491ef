// Combines packets by exclusive-or, and takes one back out.
import ./packet { Originals, Packet, PacketId, Payload, PayloadSize }
import ./pool { Pool }

// The size is needed because shorter packets are padded with zeros.
pub data Label { id: PacketId, size: PayloadSize }

// One or more packets, in as many bytes as the longest of them.
pub data Mix { labels: List<Label>, bytes: Payload }
  where every label in labels { label.size <= bytes.size }

spec fn padded(bytes: [u8], at: Int) -> u8 {
  if 0 <= at < bytes.size { bytes[at] } else { 0 }
}

// The exclusive-or of one byte from each of the first `count` packets.
spec fn column(packets: [Packet], count: Int, at: Int) -> u8 {
  if count <= 0 or count > packets.size { return 0 }
  column(packets, count - 1, at) ^ padded(packets[count - 1].payload, at)
}

fn xor_into(edit bytes: [u8], other: [u8]) {
  claim every at in 0..bytes.size { bytes[at] == (old bytes)[at] ^ padded(other, at) }

  for at in 0..min(bytes.size, other.size) { bytes[at] ^= other[at] }
}

pub fn Mix.of(packets: [Packet]) -> Mix {
  claim result.is_mix_of(packets)
  claim result.bytes.size == (packets.map(packet => packet.payload.size).max() else 0)

  size = packets.map(packet => packet.payload.size).max() else 0
  var bytes = List.filled(size, u8(0))
  for done, packet in packets {
    invariant every at in 0..size { bytes[at] == column(packets, done, at) }

    xor_into(edit bytes, packet.payload)
  }

  Mix { labels: packets.map(packet => Label { id: packet.id, size: packet.payload.size }), bytes }
}

pub spec fn Mix.is_mix_of(self, packets: [Packet]) -> Bool {
  @labels.size == packets.size
    and every i in 0..packets.size {
      @labels[i].id == packets[i].id
        and @labels[i].size == packets[i].payload.size
        and @labels[i].size <= @bytes.size
    }
    and every at in 0..@bytes.size { @bytes[at] == column(packets, packets.size, at) }
}

pub spec fn Mix.is_of_originals(self, originals: Originals) -> Bool {
  any packets: [Packet] {
    @is_mix_of(packets) and every packet in packets { originals.get(packet.id) == packet.payload }
  }
}

// Returns the packet whose label is at `wanted`, or none if the pool lacks one of the others.
pub fn Mix.extract(self, wanted: Size, pool: Pool) -> Packet? {
  require wanted < @labels.size
  claim (result is not none)
    == every i in 0..@labels.size { i == wanted or pool.has(@labels[i].id) }
  claim if result is some(packet) {
    packet.id == @labels[wanted].id
      and packet.payload.size == @labels[wanted].size
      and every at in 0..packet.payload.size {
        packet.payload[at] == @bytes[at] ^ @known_column(wanted, pool, @labels.size, at)
      }
  }

  var payload = copy @bytes[..@labels[wanted].size]
  for done, label in @labels {
    invariant payload.size == @labels[wanted].size
    invariant every i in 0..done { i == wanted or pool.has(@labels[i].id) }
    invariant every at in 0..payload.size {
      payload[at] == @bytes[at] ^ @known_column(wanted, pool, done, at)
    }

    if done != wanted { xor_into(edit payload, try pool.payload(label.id)) }
  }

  Packet { id: @labels[wanted].id, payload }
}

// Like `column`, but over the pool's copies, and leaving out the packet at `wanted`.
spec fn Mix.known_column(self, wanted: Int, pool: Pool, count: Int, at: Int) -> u8 {
  if count <= 0 or count > @labels.size { return 0 }
  before = @known_column(wanted, pool, count - 1, at)
  kept = pool.kept.get(@labels[count - 1].id) else return before
  if count - 1 == wanted { before } else { before ^ padded(kept.payload, at) }
}

spec fn has_all_but(pool: Pool, packets: [Packet], wanted: Int) -> Bool {
  every i in 0..packets.size {
    i == wanted
      or (pool.kept.get(packets[i].id) is some(kept) and kept.payload == packets[i].payload)
  }
}

// Whoever has the other packets in a mix gets back the original, with its exact bytes and length.
pub proof fn decoding_is_exact(mix: Mix, packets: [Packet], wanted: Size, pool: Pool) {
  require mix.is_mix_of(packets), wanted < packets.size, has_all_but(pool, packets, wanted)
  claim mix.extract(wanted, pool) == packets[wanted]

  prove every at in 0..mix.bytes.size {
    mix.bytes[at] ^ mix.known_column(wanted, pool, packets.size, at)
      == padded(packets[wanted].payload, at)
  } by {
    others_cancel(mix, packets, wanted, pool, packets.size, at)
  }
}

// So if the pool's copies are right, whatever comes out of a mix is.
pub proof fn extracts_original(mix: Mix, wanted: Size, pool: Pool, originals: Originals) {
  require wanted < mix.labels.size, mix.is_of_originals(originals), pool.has_only(originals)
  claim if mix.extract(wanted, pool) is some(packet) { originals.get(packet.id) == packet.payload }

  prove every packets: [Packet] {
    if mix.is_mix_of(packets) and has_all_but(pool, packets, wanted) {
      mix.extract(wanted, pool) == packets[wanted]
    }
  } by {
    decoding_is_exact(mix, packets, wanted, pool)
  }
}

proof fn others_cancel(mix: Mix, packets: [Packet], wanted: Int, pool: Pool, count: Int, at: Int) {
  require mix.is_mix_of(packets), has_all_but(pool, packets, wanted)
  require 0 <= wanted, 0 <= count <= packets.size
  claim column(packets, count, at) ^ mix.known_column(wanted, pool, count, at)
    == if wanted < count { padded(packets[wanted].payload, at) } else { 0 }

  if count > 0 {
    others_cancel(mix, packets, wanted, pool, count - 1, at)
    xor_cancels(
      column(packets, count - 1, at),
      mix.known_column(wanted, pool, count - 1, at),
      padded(packets[count - 1].payload, at),
    )
  }
}

proof fn xor_cancels(a: u8, b: u8, byte: u8) {
  claim (a ^ byte) ^ (b ^ byte) == a ^ b
  claim (a ^ byte) ^ b == (a ^ b) ^ byte
}

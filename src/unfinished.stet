// A packet that the relay has broadcast or held, as it's kept from one run to the next. Its sender
// may have forgotten it by now. Times count from the start of the run.
import bytes { Bytes }
import ./packet { Packet, PacketId }
import ./queues { Waiting }

pub data Unfinished {
  packet: Packet,
  taken_at: Duration,
  attempts: Int,
  mixed_with: List<PacketId>,
  was_held: Bool = false,  // since its last broadcast
  is_tracked: Bool = false,
} where attempts > 0 or (attempts == 0 and was_held)

// The packet as it's queued at the start of a run. It's held again if its village is away.
pub fn Unfinished.due_at(self, start: MonotonicTime) -> Waiting {
  Waiting {
    packet: @packet,
    taken_at: start + @taken_at,
    due: start,
    attempts: @attempts,
    mixed_with: @mixed_with,
    standing: if @was_held { :backlog } else { :ordinary },
  }
}

// Counts a broadcast that carried these packets.
pub fn Unfinished.count_attempt(edit self, ids: [PacketId]) {
  @attempts += 1
  @mixed_with.extend(ids)
  @was_held = false
}

// An Unfinished as the journal has it. Versions from before --hold didn't save when it was taken.
pub data SavedPacket {
  packet: Packet,
  attempts: Int,
  mixed_with: List<PacketId>,
  taken_at: Duration? = none,
  was_held: Bool = false,
  is_tracked: Bool = false,
} where attempts > 0 or (attempts == 0 and was_held)

pub SavedPacket is Bytes { taken_at as "taken" }

pub fn SavedPacket.of(take kept: Unfinished) -> SavedPacket {
  Unfinished { packet, taken_at, attempts, mixed_with, was_held, is_tracked } = take kept
  SavedPacket { packet, taken_at, attempts, mixed_with, was_held, is_tracked }
}

// If it wasn't saved when the packet was taken, it counts as taken at `undated_at`.
pub fn SavedPacket.read(take self, undated_at: Duration) -> Unfinished {
  SavedPacket { packet, taken_at, attempts, mixed_with, was_held, is_tracked } = take self
  Unfinished {
    packet,
    taken_at: taken_at else undated_at,
    attempts,
    mixed_with,
    was_held,
    is_tracked,
  }
}

// What a frame doesn't say of a packet in it, but which has to be kept once it has gone.
//
// It's saved beside the planned frame, and not in it, because that is just what the relay's rules
// return. They know nothing of when the run started, and they're asked again after a save, to see
// that the frame is still the same. Versions from before --hold saved no intakes.
pub data Intake { id: PacketId, taken_at: Duration, is_tracked: Bool = false }

pub Intake is Bytes { taken_at as "taken" }

pub fn SavedPacket.held(waiting: Waiting, intake: Intake) -> SavedPacket {
  SavedPacket {
    packet: waiting.packet,
    attempts: waiting.attempts,
    mixed_with: waiting.mixed_with,
    taken_at: intake.taken_at,
    was_held: true,
    is_tracked: intake.is_tracked,
  }
}

// The packet after its first broadcast, which carried `ids`.
pub fn SavedPacket.first_sent(packet: Packet, ids: [PacketId], intake: Intake?) -> SavedPacket {
  SavedPacket {
    packet,
    attempts: 1,
    mixed_with: ids,
    taken_at: intake?.taken_at,
    is_tracked: intake?.is_tracked else false,
  }
}

// The packets that the relay has taken and not yet finished with, in a queue for each destination.
import ./packet { Packet, PacketId, VillageId }

// This only bounds memory. A packet that doesn't fit is offered again by its sender.
pub const max_queue_size = 1024

pub data Waiting {
  packet: Packet,
  due: MonotonicTime,  // when its wait ends: at first for a partner, and then for an acknowledgment
  attempts: Int = 0,
  mixed_with: List<PacketId> = [],  // all that its broadcasts have carried
}

// A packet that has been broadcast isn't sent again while its acknowledgment may be on the way.
pub fn Waiting.is_ready(self, now: MonotonicTime) -> Bool { @attempts == 0 or @due <= now }

pub fn Waiting.is_hopeless(self, max_attempts: Int, now: MonotonicTime) -> Bool {
  @attempts >= max_attempts and @due <= now
}

pub type Queues { pub readonly by_destination: Map<VillageId, List<Waiting>> = Map() }

pub fn Queues.new() -> Queues { Queues {} }

pub spec fn Queues.has(self, waiting: Waiting) -> Bool {
  any _, queue in @by_destination { queue.has(waiting) }
}

pub fn Queues.size(self) -> Int { @by_destination.map((_, queue) => queue.size).sum() }

pub fn Queues.find(self, id: PacketId) -> read Waiting? {
  (try @by_destination.get(id.to)).first_where(waiting => waiting.packet.id == id)
}

// Returns the packet whose wait ends first.
pub fn Queues.most_urgent(self) -> read Waiting? {
  claim if result is some(first) { @has(first) }
  claim every _, queue in @by_destination {
    every waiting in queue { result is some(first) and first.due <= waiting.due }
  }

  var first: read Waiting? = none
  for _, queue in @by_destination {
    for waiting in queue {
      if first is some(earlier) and earlier.due <= waiting.due { continue }
      first = waiting
    }
  }

  first
}

// Returns false if the packet's queue is full.
pub fn Queues.add(edit self, take packet: Packet, due: MonotonicTime) -> Bool {
  claim if result {
    @by_destination.get((old packet).id.to) is some(queue)
      and queue.last() == Waiting { packet: old packet, due }
  }

  edit queue = @by_destination.get_or_insert(packet.id.to, [])
  if queue.size >= max_queue_size { return false }
  queue.push(Waiting { packet, due })
  true
}

// Notes that these packets went out in one broadcast, and when to try them again.
pub fn Queues.mark_sent(edit self, ids: [PacketId], retry_at: MonotonicTime) {
  for id in ids {
    edit waiting = @by_destination[id.to].first_where(queued => queued.packet.id == id)
      else panic("only queued packets are sent")
    waiting.attempts += 1
    waiting.due = retry_at
    waiting.mixed_with.extend(ids)
  }
}

// Returns false if the packet wasn't queued.
pub fn Queues.remove(edit self, id: PacketId) -> Bool {
  edit queue = @by_destination.get(id.to) else return false
  position = queue.find_where(waiting => waiting.packet.id == id) else return false
  _ = queue.remove(position)
  true
}

// Removes the packets whose last attempt has gone unanswered, and returns their ids.
pub fn Queues.give_up(edit self, max_attempts: Int, now: MonotonicTime) -> List<PacketId> {
  var ids = List<PacketId>()
  for _, queue in @by_destination {
    for waiting in queue {
      if waiting.is_hopeless(max_attempts, now) { ids.push(waiting.packet.id) }
    }
  }

  for id in ids { _ = @remove(id) }
  ids
}

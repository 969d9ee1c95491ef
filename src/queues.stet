// The packets that the relay has taken and not yet finished with, in a queue for each destination.
import ./packet { Packet, PacketId, VillageId }

// This only bounds memory. A packet that doesn't fit is offered again by its sender.
pub const max_queue_size = 1024

pub type Standing =
  | ordinary
  | held     // Its village is away.
  | backlog  // It was held, and hasn't been broadcast since.

pub data Waiting {
  packet: Packet,
  taken_at: MonotonicTime,
  due: MonotonicTime,  // when its wait ends: at first for a partner, and then for an acknowledgment
  attempts: Size = 0,
  mixed_with: List<PacketId> = [],  // all that its broadcasts have carried
  standing: Standing = :ordinary,
}

// It has been neither broadcast nor held, so it may wait for a partner.
pub fn Waiting.is_new(self) -> Bool { @attempts == 0 and @standing is :ordinary }

// A packet that has been broadcast isn't sent again while its acknowledgment may be on the way.
pub fn Waiting.is_ready(self, heard_until: MonotonicTime) -> Bool {
  @standing is not :held and (@attempts == 0 or @due <= heard_until)
}

// How long a packet is persevered with.
pub data Patience { max_attempts: Int, max_hold: Duration = forever }

pub fn Waiting.is_hopeless(self, patience: Patience, heard_until: MonotonicTime) -> Bool {
  (@attempts >= patience.max_attempts and @due <= heard_until)
    or (@standing is :held and @taken_at + patience.max_hold <= heard_until)
}

// Returns when a held packet is to be given up.
pub fn Waiting.held_until(self, patience: Patience) -> MonotonicTime {
  expiry = @taken_at + patience.max_hold
  if @attempts >= patience.max_attempts { min(@due, expiry) } else { expiry }
}

// A packet that has no attempts left only waits for the answer to its last one.
pub fn Waiting.due_on_release(
  self,
  max_attempts: Int,
  heard_until: MonotonicTime,
) -> MonotonicTime {
  if @attempts < max_attempts { heard_until } else { @due }
}

// The packet as it is after one more broadcast.
pub spec fn Waiting.follows(
  self,
  earlier: Waiting,
  ids: [PacketId],
  retry_at: MonotonicTime,
) -> Bool {
  @packet == earlier.packet
    and @taken_at == earlier.taken_at
    and @standing is :ordinary
    and @due == retry_at
    and @attempts == earlier.attempts + 1
    and @mixed_with == earlier.mixed_with + ids
}

pub spec fn are_distinct(ids: [PacketId]) -> Bool {
  every i in 0..ids.size, j in 0..i { ids[i] != ids[j] }
}

pub type Queues { pub readonly by_destination: Map<VillageId, List<Waiting>> = Map() }
  // Each packet is in its destination's queue, once.
  claim every destination, queue in @by_destination {
    every i, waiting in queue {
      waiting.packet.id.to == destination
        and every j in 0..i { queue[j].packet.id != waiting.packet.id }
    }
  }

pub fn Queues.new() -> Queues { Queues {} }

pub spec fn Queues.has(self, waiting: Waiting) -> Bool {
  claim result == (@get(waiting.packet.id) == waiting)

  any _, queue in @by_destination { queue.has(waiting) }
}

// Claims see the queues as a map from ids to packets.
pub spec fn Queues.get(self, id: PacketId) -> Waiting? {
  opaque

  claim if result is some(waiting) { waiting.packet.id == id }

  (try @by_destination.get(id.to)).first_where(waiting => waiting.packet.id == id)
}

pub spec fn Queues.count(self) -> Int { @by_destination.values().sum(queue => queue.size) }

pub fn Queues.size(self) -> Int {
  claim result == @count()

  @by_destination.map((_, queue) => queue.size).sum()
}

pub fn Queues.count_held(self) -> Int {
  @by_destination.map((_, queue) => queue.count(waiting => waiting.standing is :held)).sum()
}

pub fn Queues.find(self, id: PacketId) -> read Waiting? {
  claim result == @get(id)

  (try @by_destination.get(id.to)).first_where(waiting => waiting.packet.id == id)
}

// Returns the packet whose wait ends first, of those that count.
pub fn Queues.most_urgent(self, counts: fn(Waiting) -> Bool) -> read Waiting? {
  claim if result is some(first) { @has(first) and counts(first) }
  claim every _, queue in @by_destination {
    every waiting in queue {
      if counts(waiting) { result is some(first) and first.due <= waiting.due }
    }
  }

  var first: read Waiting? = none
  for _, queue in @by_destination {
    for waiting in queue {
      if first is some(earlier) and earlier.due <= waiting.due { continue }
      if counts(waiting) { first = waiting }
    }
  }

  first
}

// Returns false if the packet's queue is full.
pub fn Queues.add(edit self, take packet: Packet, now: MonotonicTime, due: MonotonicTime) -> Bool {
  proved require @get(packet.id) is none
  claim result == (((old @by_destination).get((old packet).id.to)?.size else 0) < max_queue_size)
  claim @count() == (old self).count() + if result { 1 } else { 0 }
  claim every id: PacketId {
    @get(id)
      == if result and id == (old packet).id {
        Waiting { packet: old packet, taken_at: now, due }
      } else {
        (old self).get(id)
      }
  }

  claim if result {
    @by_destination.get((old packet).id.to) is some(queue)
      and queue.last() == Waiting { packet: old packet, taken_at: now, due }
  }

  edit queue = @by_destination.get_or_insert(packet.id.to, [])
  if queue.size >= max_queue_size { return false }
  queue.push(Waiting { packet, taken_at: now, due })
  true
}

// Puts back a packet from an earlier run, even in a full queue, since its sender has forgotten it.
pub fn Queues.restore(edit self, take waiting: Waiting) {
  proved require @get(waiting.packet.id) is none
  claim @count() == (old self).count() + 1
  claim every id: PacketId {
    @get(id) == if id == (old waiting).packet.id { old waiting } else { (old self).get(id) }
  }

  @by_destination.get_or_insert(waiting.packet.id.to, []).push(waiting)
}

// Notes that these packets went out in one broadcast, and when to try them again.
pub fn Queues.mark_sent(edit self, ids: [PacketId], retry_at: MonotonicTime) {
  proved require are_distinct(ids) and every id in ids { @get(id) is not none }
  claim @count() == (old self).count()
  claim every id: PacketId {
    if ids.has(id) {
      (old self).get(id) is some(earlier)
        and @get(id) is some(waiting)
        and waiting.follows(earlier, ids, retry_at)
    } else {
      @get(id) == (old self).get(id)
    }
  }

  for done, id in ids {
    invariant every other: PacketId {
      if ids[..done].has(other) {
        (old self).get(other) is some(earlier)
          and @get(other) is some(waiting)
          and waiting.follows(earlier, ids, retry_at)
      } else {
        @get(other) == (old self).get(other)
      }
    }

    @mark_one(id, ids, retry_at)
  }
}

fn Queues.mark_one(edit self, id: PacketId, ids: [PacketId], retry_at: MonotonicTime) {
  proved require @get(id) is not none
  claim @count() == (old self).count()
  claim (old self).get(id) is some(earlier)
    and @get(id) is some(waiting)
    and waiting.follows(earlier, ids, retry_at)
  claim every other: PacketId { other == id or @get(other) == (old self).get(other) }

  edit waiting = @by_destination[id.to].first_where(queued => queued.packet.id == id)
    else panic("only queued packets are sent")
  waiting.attempts += 1
  waiting.due = retry_at
  waiting.mixed_with.extend(ids)
  waiting.standing = :ordinary
}

spec fn Waiting.as_held(self, spared: [PacketId]) -> Waiting {
  if spared.has(@packet.id) { self } else { Waiting { ..self, standing: :held } }
}

spec fn Waiting.as_released(self, max_attempts: Int, heard_until: MonotonicTime) -> Waiting {
  if @standing is not :held { return self }
  Waiting { ..self, standing: :backlog, due: @due_on_release(max_attempts, heard_until) }
}

// Holds the village's packets, apart from those that are spared. Returns the ones that had been
// ordinary until now.
pub fn Queues.hold(edit self, village: VillageId, spared: [PacketId]) -> List<PacketId> {
  claim @count() == (old self).count()
  claim every id: PacketId {
    if id.to == village and not spared.has(id) and (old self).get(id) is some(before) {
      @get(id) == Waiting { ..before, standing: :held }
        and result.has(id) == (before.standing is :ordinary)
    } else {
      @get(id) == (old self).get(id) and not result.has(id)
    }
  }

  edit queue = @by_destination.get(village) else return []
  spec earlier = queue
  ids = queue
    .filter(waiting => waiting.standing is :ordinary and not spared.has(waiting.packet.id))
    .map(waiting => waiting.packet.id)
  for done, edit waiting in queue {
    invariant every i in 0..done { queue[i] == earlier[i].as_held(spared) }
    invariant every i in done..queue.size { queue[i] == earlier[i] }

    if not spared.has(waiting.packet.id) { waiting.standing = :held }
  }

  proof same_places(earlier, queue)
  ids
}

// Turns the village's held packets into a backlog.
pub fn Queues.release(
  edit self,
  village: VillageId,
  max_attempts: Int,
  heard_until: MonotonicTime,
) {
  claim @count() == (old self).count()
  claim every id: PacketId {
    if id.to == village and (old self).get(id) is some(before) and before.standing is :held {
      @get(id) == Waiting {
        ..before,
        standing: :backlog,
        due: before.due_on_release(max_attempts, heard_until),
      }
    } else {
      @get(id) == (old self).get(id)
    }
  }

  edit queue = @by_destination.get(village) else return
  spec earlier = queue
  for done, edit waiting in queue {
    invariant every i in 0..done {
      queue[i] == earlier[i].as_released(max_attempts, heard_until)
    }

    invariant every i in done..queue.size { queue[i] == earlier[i] }

    if waiting.standing is not :held { continue }
    waiting.due = waiting.due_on_release(max_attempts, heard_until)
    waiting.standing = :backlog
  }

  proof same_places(earlier, queue)
}

// If a queue's packets are edited in place, each id is found where it was.
proof fn same_places(before: [Waiting], after: [Waiting]) {
  require after.size == before.size
    and every i in 0..after.size { after[i].packet.id == before[i].packet.id }

  claim every id: PacketId {
    if before.first_where(waiting => waiting.packet.id == id) is some(found) {
      any i in 0..after.size {
        before[i] == found and after.first_where(waiting => waiting.packet.id == id) == after[i]
      }
    } else {
      after.first_where(waiting => waiting.packet.id == id) is none
    }
  }
}

// Returns false if the packet wasn't queued.
pub fn Queues.remove(edit self, id: PacketId) -> Bool {
  claim result == ((old self).get(id) is not none)
  claim @count() == (old self).count() - if result { 1 } else { 0 }
  claim every other: PacketId {
    @get(other) == if other == id { none } else { (old self).get(other) }
  }

  edit queue = @by_destination.get(id.to) else return false
  position = queue.find_where(waiting => waiting.packet.id == id) else return false
  _ = queue.remove(position)
  true
}

// Removes the packets whose last attempt has gone unanswered or whose hold has run out, and returns
// their ids.
pub fn Queues.give_up(edit self, patience: Patience, heard_until: MonotonicTime) -> List<PacketId> {
  claim are_distinct(result) and @count() == (old self).count() - result.size
  claim every id: PacketId {
    result.has(id)
      == ((old self).get(id) is some(waiting) and waiting.is_hopeless(patience, heard_until))
  }

  claim every id: PacketId {
    @get(id) == if result.has(id) { none } else { (old self).get(id) }
  }

  ids = @hopeless(patience, heard_until)
  for done, id in ids {
    invariant @count() == (old self).count() - done
    invariant every other: PacketId {
      @get(other) == if ids[..done].has(other) { none } else { (old self).get(other) }
    }

    _ = @remove(id)
  }

  ids
}

fn Queues.hopeless(self, patience: Patience, heard_until: MonotonicTime) -> List<PacketId> {
  claim are_distinct(result)
  claim every id: PacketId {
    result.has(id) == (@get(id) is some(waiting) and waiting.is_hopeless(patience, heard_until))
  }

  var ids = List<PacketId>()
  for _, queue in @by_destination {
    invariant are_distinct(ids)
    invariant every id: PacketId {
      ids.has(id)
        == (not _rest.has(id.to)
          and @get(id) is some(waiting)
          and waiting.is_hopeless(patience, heard_until))
    }

    spec before = ids
    for done, waiting in queue {
      invariant every id: PacketId {
        ids.has(id)
          == (before.has(id) or any other in queue[..done] {
            other.packet.id == id and other.is_hopeless(patience, heard_until)
          })
      }

      if waiting.is_hopeless(patience, heard_until) { ids.push(waiting.packet.id) }
    }
  }

  ids
}

// Chooses the packets for the next broadcast.
//
// The relay has heard all that arrived by `heard_until`. A retry isn't ready until it was due by
// then, since an acknowledgment that came in time may be among the rest.
import ./inventory { Inventory }
import ./queues { Queues, Waiting }
import ./wire { max_labels }

// Packets that were broadcast together aren't mixed again. The mix may be why one didn't arrive.
fn can_mix(a: Waiting, b: Waiting, inventory: Inventory, now: MonotonicTime) -> Bool {
  a.packet.id.to != b.packet.id.to
    and inventory.has(a.packet.id.to, b.packet.id, now)
    and inventory.has(b.packet.id.to, a.packet.id, now)
    and not a.mixed_with.has(b.packet.id)
    and not b.mixed_with.has(a.packet.id)
}

// Each receiver is known to have all the other packets.
pub spec fn is_decodable(group: [Waiting], inventory: Inventory, now: MonotonicTime) -> Bool {
  every i in 0..group.size, j in 0..group.size {
    i == j or inventory.has(group[i].packet.id.to, group[j].packet.id, now)
  }
}

pub spec fn is_new_combination(group: [Waiting]) -> Bool {
  every i in 0..group.size, j in 0..group.size {
    i == j or not group[i].mixed_with.has(group[j].packet.id)
  }
}

// Each packet is for a different village, and none is held or still waiting to be acknowledged.
pub spec fn is_sendable(group: [Waiting], heard_until: MonotonicTime) -> Bool {
  every i in 0..group.size {
    group[i].standing is not :held
      and (group[i].attempts == 0 or group[i].due <= heard_until)
      and every j in 0..i { group[i].packet.id.to != group[j].packet.id.to }
  }
}

// Returns the oldest packet in the queue that's ready and suits. None may pass another in a
// backlog.
fn first_partner(
  queue: [Waiting],
  heard_until: MonotonicTime,
  suits: fn(Waiting) -> Bool,
) -> read Waiting? {
  claim if result is some(partner) {
    queue.has(partner) and partner.is_ready(heard_until) and suits(partner)
  }

  var is_backlog_blocked = false
  for waiting in queue {
    if not waiting.is_ready(heard_until) { continue }
    if waiting.standing is :backlog and replace(edit is_backlog_blocked, true) { continue }
    if suits(waiting) { return waiting }
  }

  none
}

// Returns the lead, followed by the oldest packet in each queue that suits all those before it.
// Finding the largest group would be a search for a clique, so this is greedy.
pub fn gather(
  lead: Waiting,
  queues: Queues,
  inventory: Inventory,
  heard_until: MonotonicTime,
  now: MonotonicTime,
) -> List<Waiting> {
  claim every i in 1..result.size { queues.has(result[i]) }
  claim 1 <= result.size <= max_labels and result[0] == lead
  claim is_decodable(result, inventory, now) and is_new_combination(result)
  claim if lead.is_ready(heard_until) { is_sendable(result, heard_until) }

  var group: List<Waiting> = [lead]
  for destination, queue in queues.by_destination {
    invariant is_decodable(group, inventory, now) and is_new_combination(group)
    invariant if lead.is_ready(heard_until) { is_sendable(group, heard_until) }

    if group.size == max_labels { break }

    // Most villages don't have the lead, and then their queues needn't be searched.
    if not inventory.has(destination, lead.packet.id, now) { continue }
    partner = first_partner(queue, heard_until, waiting => {
      group.all(member => can_mix(member, waiting, inventory, now))
    }) else continue

    group.push(partner)
  }

  group
}

pub fn oldest_in_backlog(queues: Queues, heard_until: MonotonicTime) -> read Waiting? {
  claim if result is some(oldest) {
    queues.has(oldest) and oldest.standing is :backlog and oldest.is_ready(heard_until)
  }

  claim every _, queue in queues.by_destination {
    every waiting in queue {
      if waiting.standing is :backlog and waiting.is_ready(heard_until) { result is not none }
    }
  }

  var oldest: read Waiting? = none
  for _, queue in queues.by_destination {
    first = queue.first_where(
      waiting => waiting.standing is :backlog and waiting.is_ready(heard_until)
    ) else continue
    if oldest is some(earlier) and earlier.taken_at <= first.taken_at { continue }
    oldest = first
  }

  oldest
}

// Returns the packets to send now, or none if it's better to wait.
pub fn choose(
  queues: Queues,
  inventory: Inventory,
  heard_until: MonotonicTime,
  now: MonotonicTime,
) -> List<Waiting>? {
  claim if result is some(group) {
    1 <= group.size <= max_labels
      and is_decodable(group, inventory, now)
      and is_new_combination(group)
      and is_sendable(group, heard_until)
      and every member in group { queues.has(member) }
  }

  // Once any packet's wait has ended, it goes, or else one whose wait ended no later. A backlog
  // gives way to the others.
  claim every _, queue in queues.by_destination {
    every waiting in queue {
      if waiting.due <= now and waiting.is_ready(heard_until) {
        result is some(group)
          and if waiting.standing is :ordinary {
            group[0].standing is :ordinary and group[0].due <= waiting.due
          }
      }
    }
  }

  urgent =
    queues.most_urgent(waiting => waiting.standing is :ordinary and waiting.is_ready(heard_until))
  if urgent is some(lead) and lead.due <= now {
    return gather(lead, queues, inventory, heard_until, now)
  }

  // The oldest new packet in a queue leaves early if it has a partner.
  for _, queue in queues.by_destination {
    lead = queue.first_where(waiting => waiting.is_new()) else continue
    group = gather(lead, queues, inventory, heard_until, now)
    if group.size > 1 { return group }
  }

  lead = try oldest_in_backlog(queues, heard_until)
  gather(lead, queues, inventory, heard_until, now)
}

import ./packet { Packet, VillageId }
import ./samples { at, sample, station }
import ./wire

type Scene { queues: Queues, inventory: Inventory }

// Each packet is kept by its sender, and may wait until 1 s.
fn scene_with(packets: [Packet]) -> Scene {
  var scene = Scene { queues: Queues.new(), inventory: Inventory.new() }
  for sent in packets {
    expect scene.queues.add(sent, at(0s), at(1s))
    scene.overhear(sent.id.from.village, sent)
  }

  scene
}

fn Scene.overhear(edit self, village: VillageId, heard: Packet) {
  @inventory.hear(wire.arrival(station(village), heard.id), at(0s))
}

fn Scene.chosen(self, elapsed: Duration) -> List<Packet> {
  group = choose(@queues, @inventory, at(elapsed), at(elapsed)) else return []
  expect not group.is_empty()
  group.map(waiting => waiting.packet)
}

test "a packet with no partner waits exactly until its limit" {
  scene = scene_with([sample(1, 2)])
  expect scene.chosen(1s - 1us).is_empty() and scene.chosen(1s) == [sample(1, 2)]
}

test "packets that cross go together at once" {
  expect scene_with([sample(1, 2), sample(2, 1)]).chosen(0s) == [sample(1, 2), sample(2, 1)]
}

test "both receivers have to have overheard the other's packet" {
  var scene = scene_with([sample(1, 2), sample(3, 4)])
  scene.overhear(4, sample(1, 2))
  expect scene.chosen(0s).is_empty() and scene.chosen(1s) == [sample(1, 2)]
  scene.overhear(2, sample(3, 4))
  expect scene.chosen(0s) == [sample(1, 2), sample(3, 4)]
}

test "a third packet has to suit both of the others" {
  ring = [sample(1, 2), sample(2, 3), sample(3, 1)]
  var scene = scene_with(ring)
  scene.overhear(3, ring[0])
  scene.overhear(2, ring[2])
  expect scene.chosen(0s) == ring[..2]
  scene.overhear(1, ring[1])
  expect scene.chosen(0s) == ring
}

test "a partner is found behind a packet that doesn't suit" {
  scene = scene_with([sample(1, 2), sample(3, 1), sample(2, 1)])
  expect scene.chosen(0s) == [sample(1, 2), sample(2, 1)]
}

test "a retry takes a new partner, or else goes alone" {
  var scene = scene_with([sample(1, 2), sample(2, 1)])
  scene.queues.mark_sent([sample(1, 2).id, sample(2, 1).id], at(2s))
  expect scene.chosen(2s) == [sample(1, 2)]

  later = sample(2, 1, number: 1)
  expect scene.queues.add(later, at(0s), at(3s))
  scene.overhear(2, later)
  expect scene.chosen(2s - 1us).is_empty()  // The acknowledgment may still come.
  expect scene.chosen(2s) == [sample(1, 2), later]
}

test "a mix stops growing when the frame is full" {
  packets = List.filled_by(20, i => sample(100, u8(i)))
  var scene = scene_with(packets)
  for village in 0..20 {
    for heard in packets { scene.overhear(u8(village), heard) }
  }

  expect scene.chosen(0s) == packets[..16]
}

fn Scene.make_backlog(edit self, village: VillageId) {
  _ = @queues.hold(village, [])
  @queues.release(village, 8, at(0s))
}

test "a held packet goes neither alone nor as a partner" {
  var scene = scene_with([sample(1, 2), sample(2, 1)])
  _ = scene.queues.hold(2, [])
  expect scene.chosen(0s).is_empty() and scene.chosen(1s) == [sample(2, 1)]
}

test "a backlog doesn't wait, and gives way to a packet that's due" {
  var scene = scene_with([sample(1, 2), sample(3, 4)])
  scene.make_backlog(2)
  expect scene.chosen(0s) == [sample(1, 2)] and scene.chosen(1s) == [sample(3, 4)]
}

test "the oldest packet in any backlog goes first" {
  var scene = scene_with([])
  expect scene.queues.add(sample(1, 2), at(2s), at(9s))
  expect scene.queues.add(sample(1, 3), at(1s), at(9s))
  for village in [u8(2), 3] { scene.make_backlog(village) }
  expect scene.chosen(3s) == [sample(1, 3)]
}

test "only the oldest packet in a backlog may share a broadcast" {
  var scene = scene_with([sample(3, 2), sample(1, 2), sample(2, 1)])
  scene.make_backlog(2)
  expect scene.chosen(1s) == [sample(2, 1)]
  expect scene.queues.remove(sample(3, 2).id)
  expect scene.chosen(1s) == [sample(2, 1), sample(1, 2)]
}

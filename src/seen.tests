import ./samples { sample }

type Few = u8 where it < 3
type Number = u32 where it < 10

test "it acts as a set" (additions: List<(Few, Few, Number)>) {
  var seen = Seen.new(), model = Set<PacketId>()
  for (session, to, number) in additions {
    id = PacketId { from: Station { village: 9, session }, to, number }
    expect seen.add(id) == model.add(id)
  }
}

test "filling a gap joins the runs on both sides" {
  var seen = Seen.new()
  for number in [u32(0), 4, 2, 1, 3] { expect seen.add(sample(1, 2, number: number).id) }
  expect seen.runs.values() == [[Run { first: 0, last: 4 }]]
}

// The ids that a station has already dealt with. They never expire, since a retry can be delayed
// for any time. Consecutive numbers are kept as one run, so this grows only with gaps and restarts.
import ./packet { PacketId, Station, VillageId }

pub data Run { first: Int, last: Int } where first <= last

pub type Seen { pub readonly runs: Map<(Station, VillageId), List<Run>> = Map() }

fn covers(runs: [Run], number: Int) -> Bool { runs.any(run => run.first <= number <= run.last) }

fn cover(edit runs: List<Run>, number: u32) {
  claim every n: Int { covers(runs, n) == (n == number or covers(old runs, n)) }

  var first = Int(number), last = Int(number)
  if runs.find_where(run => run.last == Int(number) - 1) is some(at) {
    first = runs.remove(at).first
  }

  if runs.find_where(run => run.first == Int(number) + 1) is some(at) {
    last = runs.remove(at).last
  }

  runs.push(Run { first, last })
}

pub fn Seen.new() -> Seen { Seen {} }

pub fn Seen.has(self, id: PacketId) -> Bool {
  @runs.get((id.from, id.to)) is some(runs) and covers(runs, id.number)
}

// Returns true if the id is new.
pub fn Seen.add(edit self, id: PacketId) -> Bool {
  claim result == not (old self).has(id)
  claim every other: PacketId { @has(other) == (other == id or (old self).has(other)) }

  if @has(id) { return false }
  cover(edit @runs.get_or_insert((id.from, id.to), []), id.number)
  true
}

import ./airtime { Allowance }
import ./samples { at, sample }

// A byte takes a millisecond, so the radio rests once 617 ms have been used in the last 3 s.
const allowance = Allowance { airtime: 2s, period: 3s, bit_rate: 8000 }

// Round numbers make ties, and frames that end exactly on a limit.
type Tenths = Int where 1 <= it <= 9
type Limit = Int where 0 <= it <= 80
type Step = add(Limit, Tenths) | remove(u8) | pause(Tenths) | wait | send(u8, Tenths)

// The model sends each packet on a copy of the real accounts.
fn are_on_time(packets: [Departure], take airtime: Airtime, from: MonotonicTime) -> Bool {
  for packet in packets.sorted_by(packet => packet.limit) {
    start = max(from, airtime.free_at)
    if start > packet.limit { return false }
    _ = airtime.spend(packet.length.ms(), start)
  }

  true
}

test "the schedule objects exactly when a packet would be late" (steps: List<Step>) {
  var schedule = Schedule.new(), model = List<Departure>()
  var airtime = Airtime.new(allowance), now = at(0s)
  for number, step in steps {
    match step {
      :add(limit, length) => {
        id = sample(1, 2, number: u32(number)).id
        schedule.add(id, now + limit * 100ms, length * 100ms)
        model.push(Departure { id, limit: now + limit * 100ms, length: length * 100ms })
      }
      :remove(position) => if not model.is_empty() {
        schedule.remove(model.remove(Int(position) % model.size).id)
      }
      :pause(length) => now += length * 100ms
      :wait => {
        can_wait = are_on_time(model, airtime, now + 1us)
        expect schedule.may_wait(airtime, now) == can_wait
        if can_wait and not model.is_empty() {
          schedule.wait(airtime, now)
          leave_by = schedule.leave_by(allowance)
          expect are_on_time(model, airtime, leave_by)
          expect not are_on_time(model, airtime, leave_by + 1us)
          for edit packet in model { packet.has_waited = true }
        }
      }
      :send(count, length) => {
        carried = model.last_items(Int(count) % 3).map(packet => packet.id)
        has_room = schedule.has_room_for(carried, length * 100ms, airtime, now)

        _ = airtime.spend(length * 100, now)
        now = airtime.free_at
        for id in carried { schedule.remove(id) }
        model.retain(packet => not carried.has(packet.id))
        expect has_room == are_on_time(model.filter(packet => packet.has_waited), airtime, now)
      }
    }
  }
}

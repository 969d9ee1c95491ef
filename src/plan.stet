// What it means for frames to have a place on the radio and in the allowance. This is only for
// proofs, and counts in microseconds.
//
// A plan gives each frame a start, which needn't be the earliest. So it stays good when one of its
// frames is left out or goes early, which would be hard to show of a forecast.
import ./airtime { Allowance, Burst, micros, total_length }

pub spec data Plan { starts: List<Int> }

pub spec fn total(lengths: [Duration]) -> Int { lengths.sum(length => length.micros()) }

// The frame at `i` can start when it's planned to, after the past bursts and the frames before it.
pub spec fn Plan.lets_start(
  self,
  i: Int,
  lengths: [Duration],
  past: [Burst],
  allowance: Allowance,
) -> Bool {
  0 <= i < @starts.size
    and i < lengths.size
    and allowance.is_rested(past, total(lengths[..i]), @starts[i])
    and every j in 0..i {
      @starts[j] + lengths[j].micros() <= @starts[i]
        and (allowance.has_room_after(total(lengths[..i]) - total(lengths[..j]))
          or @starts[j] + lengths[j].micros() + allowance.period.micros() <= @starts[i])
    }
}

pub spec fn Plan.of(starts: [MonotonicTime]) -> Plan {
  claim result.starts.size == starts.size
  claim every i in 0..starts.size { result.starts[i] == micros(starts[i]) }

  Plan { starts: starts.map(start => micros(start)) }
}

// Decides which run of a village's program is the one that's running now.
//
// Sessions are random, so the relay only knows the order in which it first heard them. A frame from
// an earlier one is probably late. But it may be the newest that came late, so neither is believed.
import ./packet { Station, VillageId }
import ./pool { keep_time }

// Frames are taken to cross the air within this time. A session that's still heard so long after a
// newer one appeared is running after all.
pub const longest_delay = keep_time / 2

data Arrival { session: u32, time: MonotonicTime }

pub type Sessions {
  pub readonly running: Map<VillageId, u32> = Map(),  // A village that's in doubt has no entry.
  known: Set<Station> = Set(),                        // This grows only with restarts.
  newest: Map<VillageId, Arrival> = Map(),
}

pub fn Sessions.new() -> Sessions { Sessions {} }

pub fn Sessions.heard_from(edit self, station: Station, now: MonotonicTime) {
  Station { village, session } = station
  if @known.add(station) { @newest[village] = Arrival { session, time: now } }

  newest = @newest[village]
  if newest.session == session or now >= newest.time + longest_delay {
    @running[village] = session
  } else {
    _ = @running.swap_remove(village)
  }
}

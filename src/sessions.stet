// Decides which run of a village's program is the one that's running now.
//
// Sessions are random, so the relay only knows the order in which it first heard them. A frame from
// an earlier one is probably late. But it may be the newest that came late, so neither is believed.
import ./packet { Station, VillageId }
import ./pool { keep_time }

// Frames are taken to cross the air within this time. A session that's still heard so long after a
// newer one appeared is running after all.
const longest_delay = keep_time / 2

// A frame was heard from this station.
pub data Sighting { station: Station, time: MonotonicTime }

// Returns the first sighting of the village's newest session.
spec fn newest_in(sightings: [Sighting], village: VillageId) -> Sighting? {
  last = sightings.last() else return none
  earlier = sightings[..sightings.size - 1]
  is_new = every sighting in earlier { sighting.station != last.station }
  if last.station.village == village and is_new { last } else { newest_in(earlier, village) }
}

// A station is believed to be running if its village's latest frame was from it, and no newer
// session had appeared in the five minutes before that frame.
pub spec fn is_running(sightings: [Sighting], station: Station) -> Bool {
  last = sightings.last() else return false
  if last.station.village != station.village {
    return is_running(sightings[..sightings.size - 1], station)
  }

  last.station == station
    and newest_in(sightings, station.village) is some(newest)
    and (newest.station == station or newest.time + 5m <= last.time)
}

pub type Sessions {
  pub readonly running: Map<VillageId, u32> = Map(),  // A village that's in doubt has no entry.
  known: Set<Station> = Set(),                        // This grows only with restarts.
  newest: Map<VillageId, Sighting> = Map(),
  pub readonly sightings: ProofOnly<List<Sighting>> = proof_only([]),
}
  claim every station: Station {
    (@running.get(station.village) == station.session) == is_running(@sightings, station)
  }

  claim every station: Station {
    @known.has(station) == any sighting in @sightings { sighting.station == station }
  }

  claim every village: VillageId { @newest.get(village) == newest_in(@sightings, village) }

pub fn Sessions.new() -> Sessions { Sessions {} }

pub fn Sessions.heard_from(edit self, station: Station, now: MonotonicTime) {
  claim @sightings == old @sightings + [Sighting { station, time: now }]

  sighting = Sighting { station, time: now }
  @sightings = proof_only(@sightings + [sighting])
  if @known.add(station) { @newest[station.village] = sighting }

  newest = @newest[station.village]
  if newest.station == station or now >= newest.time + longest_delay {
    @running[station.village] = station.session
  } else {
    _ = @running.swap_remove(station.village)
  }
}

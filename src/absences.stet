// Decides which villages are away, from the broadcasts that they've left unanswered.
import ./packet { VillageId }

// Since a village was last heard. The count stops at the broadcast that's enough to judge it by.
pub data Silence { broadcasts: Size, last_end: MonotonicTime, is_away: Bool = false }

// Returns when the village will be found to be away, if it's going to be.
pub fn Silence.away_at(self, away_after: Int, ack_timeout: Duration) -> MonotonicTime? {
  if @is_away or @broadcasts < away_after { none } else { @last_end + ack_timeout }
}

pub type Absences {
  pub readonly silences: Map<VillageId, Silence>,
  pub readonly returned: List<VillageId> = [],  // since `take_returned`
}

pub fn Absences.new(take silences: Map<VillageId, Silence> = Map()) -> Absences {
  Absences { silences }
}

pub fn Absences.is_away(self, village: VillageId) -> Bool {
  @silences.get(village) is some(silence) and silence.is_away
}

pub fn Absences.away(self) -> List<VillageId> {
  claim every village: VillageId { result.has(village) == @is_away(village) }

  @silences.keys().filter(village => @is_away(village))
}

// Notes a broadcast that carried a packet for the village.
pub fn Absences.count(edit self, village: VillageId, end: MonotonicTime, away_after: Int) {
  claim every other: VillageId { @is_away(other) == (old self).is_away(other) }

  edit silence = @silences.get_or_insert(village, Silence { broadcasts: 0, last_end: end })
  if silence.broadcasts >= away_after { return }
  silence.broadcasts += 1
  silence.last_end = end
}

pub fn Absences.heard_from(edit self, village: VillageId) {
  claim every other: VillageId {
    @silences.get(other) == if other == village { none } else { (old @silences).get(other) }
  }

  claim @returned
    == if (old self).is_away(village) { old @returned + [village] } else { old @returned }

  if @silences.swap_remove(village) is some(silence) and silence.is_away { @returned.push(village) }
}

pub fn Absences.take_returned(edit self) -> List<VillageId> { replace(edit @returned, []) }

// Returns the villages that have become away.
pub fn Absences.judge(
  edit self,
  away_after: Int,
  ack_timeout: Duration,
  heard_until: MonotonicTime,
) -> List<VillageId> {
  claim every village: VillageId {
    @is_away(village)
      == ((old @silences).get(village) is some(silence)
        and (silence.is_away
          or (silence.broadcasts >= away_after and silence.last_end + ack_timeout <= heard_until)))
  }

  var gone = List<VillageId>()
  for village, edit silence in @silences {
    if silence.away_at(away_after, ack_timeout) is some(time) and time <= heard_until {
      silence.is_away = true
      gone.push(village)
    }
  }

  gone
}

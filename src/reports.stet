// What the relay prints on standard output.
import io
import ./packet { PacketId }
import ./queues { max_queue_size }
import ./relay { HoldChanges, Relay }

pub const max_unread_reports = 1024

// Nothing is printed until the relay next waits, so there has to be room to give up on every packet
// in all 256 queues at once.
const max_lines_per_report = (256 * max_queue_size).ceil_div(max_unread_reports)

// Lines to print, and the packets that they give up on.
pub data Report { text: Text, given_up: List<PacketId> = [] }

pub fn given_up_in(reports: [Report]) -> List<PacketId> {
  reports.flat_map(report => copy report.given_up)
}

pub fn summary(relay: Relay) -> Text {
  totals = relay.totals
  "saved={totals.saved()} carried={totals.carried} broadcasts={totals.broadcasts}"
    + " receipt_frames={totals.receipt_frames} airtime={totals.airtime} taken={totals.taken}"
    + " delivered={totals.delivered} given_up={totals.given_up} queued={relay.queues.size()}"
    + (if relay.policy.hold is none { "" } else { " held={relay.queues.count_held()}" })
    + (if relay.policy.identity is none { "" } else { " call_signs={totals.call_signs}" })
}

// Returns none if no village has come or gone.
pub fn comings_and_goings(changes: HoldChanges) -> Report? {
  lines = changes.back.map(village => "village {village} is back")
    + changes.away.map(village => "village {village} is away")
  if lines.is_empty() { none } else { Report { text: lines.join("\n") } }
}

pub fn giving_up(ids: [PacketId]) -> List<Report> {
  ids.chunks(max_lines_per_report).map(some_ids => Report {
    text: some_ids.map(id => "gave up on {id}").join("\n"),
    given_up: copy some_ids,
  })
}

// Returns false if the report was lost, which is no reason to stop forwarding.
pub fn print_report(report: Report) -> Bool {
  io.write_stdout("{report.text}\n") catch e {
    Log.line("a report was lost: {e}")
    return false
  }

  true
}

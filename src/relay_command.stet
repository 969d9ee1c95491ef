// mixer relay: runs the relay's rules on a radio, and prints its reports.
import cli
import io
import net
import queue
import tasks
import ./airtime { Allowance, BitRate, time_on_air }
import ./identity { CallSign, Identity }
import ./inventory { Heard }
import ./packet { PacketId }
import ./radio { Addresses, Interval, Radio }
import ./relay { Attempts, Hold, Margin, Policy, Relay }
import ./reports { Report, given_up_in, max_unread_reports, print_report, summary }
import ./state { State }
import ./wire { max_frame_bytes }

// A packet that sets no limit of its own carries one of about 65 s.
type Wait = Duration where 0s <= it <= 1m, "has to be from 0s to 1m"

type HoldTime = Duration where it >= 0s, "can't be negative"
type IdentifyInterval = Duration where it >= 1s, "has to be at least 1s"

pub data Options {
  listen: net.Address,  // where frames arrive
  in_range: Addresses,  // a numeric address that hears this relay. Give one for each
  max_wait: Wait = 500ms,  // the longest that a packet waits for a partner
  wake_margin: Margin = 5ms,  // how late the system may wake the relay without making a packet late
  ack_timeout: Interval = 3s,  // how long after a broadcast to retry
  attempts: Attempts = 8,  // how many times to broadcast a packet before giving up
  bit_rate: BitRate = 9600,  // the radio's speed, in bits a second
  airtime: Interval = 6s,  // how long it may transmit in each period
  period: Interval = 1m,  // the period that the allowance is for
  report_every: Interval = 1m,  // how often to print the totals
  state: cli.File?,  // a folder for the airtime and the retries, so that they outlast a restart
  hold: HoldTime?,  // how long to keep a packet for a village that's away. This needs --state
  away_after: Int = 3,  // with --hold, how many unanswered broadcasts mean that a village is away
  call_sign: CallSign?,  // what the relay identifies itself as on the air
  identify_every: IdentifyInterval = 10m,  // with --call-sign, how often to send it
}
  where airtime <= period, "--airtime is longer than --period",
    time_on_air(max_frame_bytes, bit_rate) <= airtime,
    "--airtime is too short for the largest frame, 1,383 bytes, at this --bit-rate",
    hold is none or state is not none, "--hold needs --state",
    hold is none or 1 <= away_after < attempts,
    "with --hold, --away-after has to be at least 1 and less than --attempts"

pub Options is cli.Cli {
  state as "--state DIR", hold as "--hold TIME", call_sign as "--call-sign TEXT"
}

fn hear(edit relay: Relay, edit state: State, frames: [Heard]) {
  claim state.has_folder() == (old state).has_folder()
  claim relay.inventory.frames == old relay.inventory.frames + frames

  for done, heard in frames {
    invariant relay.inventory.frames == old relay.inventory.frames + frames[..done]

    relay.hear(heard.frame, heard.time)
    state.hear(heard.frame)
  }
}

// Hears the frames in the socket, so that an acknowledgment or a hello counts however long it lay
// there. Returns a time by which no other had arrived.
fn catch_up(edit relay: Relay, edit state: State, radio: Radio) -> MonotonicTime {
  claim state.has_folder() == (old state).has_folder()
  claim before Radio.receive_all(_) { Clock.monotonic called }
  claim if succeeds { Clock.monotonic.calls[0].result == result }
  claim if succeeds {
    last Radio.receive_all returned frames
      and relay.inventory.frames == old relay.inventory.frames + frames
  }

  heard_until = Clock.monotonic()
  hear(edit relay, edit state, radio.receive_all())
  heard_until
}

// Holds and releases packets, and says who has come and gone.
fn hold(edit relay: Relay, edit state: State, heard_until: MonotonicTime, report: fn(take Report)) {
  claim state.has_folder() == (old state).has_folder()

  // Each packet that it holds is noted in the ledger, so it's saved before the next frame.
  claim if succeeds and state.has_folder() {
    every id: PacketId {
      if (old relay).queues.get(id)?.standing == :ordinary
          and relay.queues.get(id)?.standing == :held {
        state.ledger.unfinished.has(id)
      }
    }
  }

  changes = relay.hold(heard_until)
  state.note_held(relay, changes.held)
  state.note_absences(relay.absences)
  if reports.comings_and_goings(changes) is some(lines) { report(lines) }
}

// Saves what has changed, with the frame that's to go next. Returns the time at which the rules may
// transmit, or none if they have to start again, and the frames that arrived during the save.
fn save_next_frame(
  relay: Relay,
  edit state: State,
  radio: Radio,
  heard_until: MonotonicTime,
) -> (MonotonicTime?, List<Heard>) {
  planned_at = Clock.monotonic()
  state.plan(relay, heard_until, planned_at)
  if planned_at < state.save_by(relay) and state.is_saved() { return (planned_at, []) }

  state.save()

  // The socket needs room for the answers to this frame. But the rules hear nothing more until it
  // has gone, or there might always be something more to save.
  arrived = radio.receive_all()

  // A stop signal doesn't cut a save short, so one may have come, and then no frame is to go.
  if not tasks.yield_now() { return (none, arrived) }

  // Saving takes time, so the rules choose again, as they would after a late wake.
  now = Clock.monotonic()
  (if state.has_saved(relay.upcoming(heard_until, now)) { now } else { none }, arrived)
}

// Puts the rules' next frame on the air, if they have one, and saves that it has gone.
fn transmit(
  edit relay: Relay,
  edit state: State,
  radio: Radio,
  heard_until: MonotonicTime,
  now: MonotonicTime,
) {
  frame = relay.transmit(heard_until, now) else return
  radio.send(frame)
  state.note_sent(now)
  state.note_absences(relay.absences)
  state.save()
}

// Waits until there's something to do, and returns the frame that ended the wait, if one did.
fn sleep(
  edit relay: Relay,
  state: State,
  radio: Radio,
  now: MonotonicTime,
  next_report: MonotonicTime,
  printed: concurrent fn(take queue.Request<Report>) -> queue.Response<Report>,
) -> List<Heard> {
  rules_wake = min(relay.next_wake(now), relay.next_hold_change(now))
  deadline = min(rules_wake, min(next_report, state.save_by(relay)))

  // A report that has been printed has to be saved, so that a later cut doesn't repeat it.
  received = if state.has_folder() {
    tasks.cancel_when(() => radio.receive(deadline), () => { _ = queue.wait_for_item(printed) })
  } else {
    radio.receive(deadline)
  }

  frame = received else return []
  [Heard { frame, time: Clock.monotonic() }]
}

// The radio has returned the frame, and the clock has shown its time.
spec fn was_received(heard: Heard) -> Bool {
  (any Radio.receive(_, _) returned frame { frame == heard.frame }
      and any Clock.monotonic() returned time { time == heard.time })
    or any Radio.receive_all(_) returned frames { frames.has(heard) }
}

spec fn has_all_received(frames: [Heard]) -> Bool {
  (every Radio.receive(_, _) returned one {
    one is none or any heard in frames { heard.frame == one }
  })
    and every Radio.receive_all(_) returned all {
      every heard in all { frames.has(heard) }
    }
}

// Runs until it's canceled. A report comes back in `printed` once it has been printed.
fn forward(
  edit relay: Relay,
  edit state: State,
  radio: Radio,
  report_every: Duration,
  report: fn(take Report),
  printed: concurrent fn(take queue.Request<Report>) -> queue.Response<Report>,
) {
  // The rules find villages away, give up and retry only as of a time by which they've heard all.
  claim before Relay.hold(_, time) { last catch_up returned until and until == time }
  claim before Relay.give_up(_, time) { last catch_up returned until and until == time }
  claim before Relay.transmit(_, time, _) { last catch_up returned until and until == time }

  claim before Relay.hold(rules, _) { has_all_received(rules.inventory.frames) }
  claim before Relay.give_up(rules, _) { has_all_received(rules.inventory.frames) }

  // They transmit at the time as it was last read.
  claim before Relay.transmit(_, _, time) {
    last Clock.monotonic returned read_at and read_at == time
  }

  // They hear just what the radio received, and the radio sends just what they returned.
  claim before Relay.hear(_, frame, time) { was_received(Heard { frame, time }) }
  claim if succeeds { has_all_received(relay.inventory.frames) }
  claim before Radio.send(_, frame) { last Relay.transmit returned some(sent) and frame == sent }

  claim before Radio.send(_, _) { Radio.send.calls.size < Relay.transmit.calls.size }
  claim after Relay.transmit(_, _, _) returned some(_) { Radio.send called }

  // With --state, no frame goes until it has been saved as the next one.
  claim before Relay.transmit(rules, heard_until, now) {
    not (old state).has_folder()
      or (last State.is_saved(kept) returned true
        and kept.ledger.planned == rules.upcoming(heard_until, now))
  }

  claim before Radio.send(_, _) { State.save never failed }

  // The packets of villages that are away have been held.
  claim before Relay.transmit(rules, _, _) { rules.has_held() }

  // No packet that has used up its attempts is broadcast again.
  claim before Relay.transmit(rules, heard_until, _) {
    every id: PacketId {
      if rules.queues.get(id) is some(waiting) and waiting.due <= heard_until {
        waiting.attempts < rules.policy.max_attempts
      }
    }
  }

  // It sleeps only once the rules have acted on all that was heard, and no longer than they ask.
  claim before Radio.receive(_, deadline) {
    last Relay.next_wake returned wake and deadline <= wake
  }

  claim before Radio.receive(_, _) { Radio.receive.calls.size < Relay.next_wake.calls.size }
  claim before Relay.next_wake(rules, now) { rules.has_acted_at(now) }

  var next_report = Clock.monotonic() + report_every
  loop {
    invariant state.has_folder() == (old state).has_folder()
    invariant has_all_received(relay.inventory.frames)

    heard_until = catch_up(edit relay, edit state, radio)

    // This lets reports be printed however busy the relay is. It's also the only place to stop,
    // since every acknowledgment that has arrived has just been counted.
    if not tasks.yield_now() { return }

    hold(edit relay, edit state, heard_until, report)
    for lines in reports.giving_up(relay.give_up(heard_until)) { report(lines) }
    state.finish(given_up_in(queue.drain(printed)))

    var (start, arrived) = save_next_frame(relay, edit state, radio, heard_until)
    if start is some(now) {
      transmit(edit relay, edit state, radio, heard_until, now)
      if now >= next_report {
        report(Report { text: summary(relay) })
        next_report = now + report_every
      }

      if arrived.is_empty() {
        arrived = sleep(edit relay, state, radio, now, next_report, printed)
      }
    }

    hear(edit relay, edit state, arrived)
  }
}

pub fn run(options: Options) {
  claim never uses Udp.send except [forward]

  Options { max_wait, wake_margin, ack_timeout, attempts, airtime, period, bit_rate, .. } = options
  policy = Policy {
    max_wait,
    ack_timeout,
    max_attempts: attempts,
    wake_margin,
    hold: options.hold.map(limit => Hold { limit, away_after: options.away_after }),
    identity: options.call_sign.map(call_sign => Identity {
      call_sign,
      interval: options.identify_every,
    }),
  }

  allowance = Allowance { airtime, period, bit_rate }

  // The socket comes first, so that it keeps what arrives while the state is being read.
  radio = Radio.open(options.listen, options.in_range)
  var state = options.state.map(folder => as_cleanup(() => State.open(folder.path(), allowance)))
    else State.without_folder(allowance)
  var relay = state.resume_relay(policy, allowance)
  Log.line("the relay is listening on {options.listen}")

  // Reports are printed by a task of their own, so that a slow reader can't delay a packet. If
  // they pile up, the newest are dropped, and the next totals still count everything.
  (unprinted, reported) = queue.Queue<Report>.new(max_unread_reports).with_handle(unread => {
    queue.Queue<Report>.new(max_unread_reports + 1).with_handle(printed => {
      _ = tasks.all(
        () => forward(edit relay, edit state, radio, options.report_every, report => {
          _ = queue.try_put(unread, report)
        }, printed),
        () => {
          while queue.pop(unread) is :ok(report) {
            if print_report(report) { _ = queue.try_put(printed, report) }
          }
        },
      )
      (queue.drain(unread), given_up_in(queue.drain(printed)))
    })
  })

  state.close(reported)
  last_lines = unprinted.map(report => copy report.text) + [summary(relay)]
  as_cleanup(() => io.write_stdout("{last_lines.join("\n")}\n"))
  if not unprinted.is_empty() { state.close(given_up_in(unprinted)) }
}

// mixer village: sends each line of standard input as a packet, and prints those that arrive.
import cli
import io
import net
import queue
import tasks
import ./lines
import ./packet { Station, VillageId }
import ./radio { Addresses, Interval, Radio }
import ./tracker { Tracker }
import ./village { Message, Village }
import ./wire { Frame }

pub data Options {
  id: VillageId,                // this village's number
  listen: net.Address,          // where frames arrive
  in_range: Addresses,          // a numeric address that hears this village. Give one for each
  resend_after: Interval = 5s,  // when to first repeat a packet that the relay hasn't forwarded
  hello_every: Interval = 1m,   // how long to be silent before telling the relay that it's here
  track: Bool,                  // log when each line is held, and how it ends
}

pub Options is cli.Cli

// A line of the input, on its way to the village.
data Line { number: Int, message: Message }

// Drops the rest of a line, a piece at a time. A cancel ends it early, and then the next read too.
fn skip_line(edit input: io.Reader) {
  while tasks.yield_now() and input.fill(1) > 0 {
    if input.buffered().find('\n') is some(end) { return input.skip(end + 1) }
    input.skip(input.buffered().size)
  }
}

// Returns none at the end of the input, or after a cancel.
fn next_line(edit input: io.Reader) -> List<u8>? {
  input.read_line(lines.max_line_bytes) catch e {
    if e.reason is :canceled { return none }
    if e.reason is not :too_large { fail e }
    skip_line(edit input) catch io.Error { reason: :canceled, .. } {}
    fail lines.Problem.too_long
  }
}

// Runs until the input ends or it's canceled, and returns how many lines it refused.
fn read_messages(own_village: VillageId, submit: fn(take Line) -> Bool) -> Int {
  // It never asks for more than a megabyte of its input at once.
  claim before io.Reader.read_line(_, max_bytes) { max_bytes <= 1 << 20 }
  claim before io.Reader.fill(_, size) { size <= 1 << 20 }
  claim never uses Stdin except [io.stdin, io.Reader.read_line, io.Reader.fill]

  var input = io.stdin(), line_number = 0, refused = 0
  loop {
    line_number += 1
    message = {
      line = next_line(edit input) else break
      if line.is_empty() { continue }
      lines.parse(line, own_village)
    } catch lines.Problem(problem) {
      Log.line("line {line_number} wasn't sent: {problem.message}")
      refused += 1
      continue
    }

    if not submit(Line { number: line_number, message }) { break }
  }

  refused
}

// Returns true if it replied.
fn react(edit village: Village, radio: Radio, frame: Frame) -> Bool {
  // What's delivered is printed once, and before it's acknowledged.
  claim before io.write_stdout(line) {
    last Village.hear returned heard
      and heard.delivery is some(packet)
      and line == lines.format(packet).bytes
  }

  claim io.write_stdout.calls.size <= 1
  claim after Village.hear(_, _, _) returned heard {
    heard.delivery is none or io.write_stdout called
  }

  claim before Radio.send(_, reply) {
    last Village.hear returned heard
      and heard.reply == reply
      and (heard.delivery is none or io.write_stdout returned _)
  }

  reaction = village.hear(frame, Clock.monotonic())
  if reaction.new_call_sign is some(call_sign) { Log.line("the relay is {call_sign}") }

  // If the packet can't be printed, this fails, and it's never acknowledged.
  if reaction.delivery is some(packet) { io.write_stdout(lines.format(packet)) }
  if reaction.reply is some(reply) { radio.send(reply) }
  reaction.reply is not none
}

fn submit(edit village: Village, edit tracker: Tracker?, line: Line, now: MonotonicTime) {
  if edit tracker is some(tracking) {
    tracking.track(village.next_id(line.message.to), line.number, now)
  }

  village.submit(Message { ..line.message, is_tracked: tracker is not none }, now)
}

// Returns the offers and questions that are due.
fn due_frames(edit village: Village, edit tracker: Tracker?, now: MonotonicTime) -> List<Frame> {
  offers = village.transmit(now).map(offer => Frame.offer(offer))
  edit tracking = tracker else return offers
  offers + tracking.ask(id => village.is_confirmed(id), now).map(question => Frame.ask(question))
}

// Runs until it's canceled, since packets may arrive long after the input has ended.
fn exchange(
  edit village: Village,
  edit tracker: Tracker?,
  radio: Radio,
  hello_every: Duration,
  messages: concurrent fn(take queue.Request<Line>) -> queue.Response<Line>,
) {
  // After a packet couldn't be printed, a repeat of it mustn't be acknowledged either.
  claim before Radio.send(_, _) { io.write_stdout never failed }

  // The rules are told the time as it was last read, since a promise to keep a packet runs from it.
  claim before Village.submit(_, _, time) {
    last Clock.monotonic returned read_at and read_at == time
  }

  claim before Village.hear(_, _, time) {
    last Clock.monotonic returned read_at and read_at == time
  }

  claim before Village.transmit(_, time) {
    last Clock.monotonic returned read_at and read_at == time
  }

  radio.send(:hello(village.station))
  var last_sent = Clock.monotonic()
  while not tasks.is_canceled() {
    if village.has_room() and queue.try_pop(messages) is :ok(line) {
      submit(edit village, edit tracker, line, Clock.monotonic())
    }

    now = Clock.monotonic()
    var frames = due_frames(edit village, edit tracker, now)
    if frames.is_empty() and now >= last_sent + hello_every { frames.push(:hello(village.station)) }
    for outgoing in frames { radio.send(outgoing) }
    if not frames.is_empty() { last_sent = now }

    var wake = min(village.next_wake(), last_sent + hello_every)
    if tracker is some(tracking) { wake = min(wake, tracking.next_ask) }

    has_room = village.has_room()
    heard = tasks.cancel_when(
      () => radio.receive(wake),
      () => {
        if has_room { _ = queue.wait_for_item(messages) } else { _ = tasks.sleep(forever) }
      },
    )

    frame = heard else continue
    if edit tracker is some(tracking) {
      for update in tracking.hear(frame) { Log.line("{update}") }
    }

    if react(edit village, radio, frame) { last_sent = Clock.monotonic() }
  }
}

// Says what a village that has stopped may not have sent, and returns true if there's anything.
fn report_unsent(village: Village, left_over: [Line]) -> Bool {
  unconfirmed = village.unconfirmed.size
  if unconfirmed > 0 {
    Log.line("the relay hadn't confirmed {unconfirmed} of the packets")
  }

  if left_over.first() is some(line) { Log.line("nothing was sent from line {line.number} on") }
  unconfirmed > 0 or not left_over.is_empty()
}

// Says how many lines hadn't ended, and returns true unless they were all delivered.
fn report_undelivered(tracker: Tracker?) -> Bool {
  tracking = tracker else return false
  Log.line("it stopped with {tracking.on_their_way.size} of the packets still on their way")
  not tracking.has_delivered_all()
}

// Returns the exit code, which is 1 if some of the input may not have been sent, or with --track,
// delivered.
pub fn run(options: Options) -> u8 {
  station = Station { village: options.id, session: u32(Random.below(1 << 32)) }
  var village = Village.new(station, options.resend_after)
  var tracker: Tracker? = if options.track { Tracker.new(station) } else { none }
  radio = Radio.open(options.listen, options.in_range)
  Log.line("village {options.id} is listening on {options.listen}")

  // The queue is never closed, so once the input has ended, `exchange` only listens.
  queue.Queue<Line>.new(1).with_handle(messages => {
    // After a cancel, the first line that wasn't submitted has to be left in the queue.
    (_, refused) = tasks.all(
      () => exchange(edit village, edit tracker, radio, options.hello_every, messages),
      () => read_messages(
        options.id,
        line => queue.put(messages, line) or queue.try_put(messages, line),
      ),
    ) catch e {
      _ = report_unsent(village, queue.drain(messages))
      _ = report_undelivered(tracker)
      fail e
    }

    has_unsent = report_unsent(village, queue.drain(messages))
    has_undelivered = report_undelivered(tracker)
    if refused > 0 or has_unsent or has_undelivered { 1 } else { 0 }
  })
}

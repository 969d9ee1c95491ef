// Runs the real main as a relay with --state, and restarts it.
import random
import tasks
import server/scenarios {
  DiskFault, HostProcess, checkpoint, main_host, move_clock, power_loss, read_file, read_file_bytes,
  remove_file, run_command, set_disk_fault, start_command, wait, write_file,
}
import ./samples { overheard_by, sample, station }
import ./scenes { Scene, final_output, in_scene, kill, relay_line }

with scenarios

const with_state = "--state ridge/state"
const journal_path = "ridge/state/journal"
const long = "x".repeat(1024)

test "the airtime of earlier runs counts against the allowance" {
  in_scene((edit scene) => {
    var relay = scene.relay(with_state)
    (first, second) = (scene.village(1), scene.village(2))
    texts = List.filled_by(16, n => "{n.zero_pad(2)}{long[2..]}")
    for text in texts { first.type_text("2 {text}\n") }
    for running in [10s, 15s] {
      scene.run_for(running)
      kill(relay)
      relay = scene.relay(with_state)
    }

    scene.run_for(25s)
    expect scene.sent.map(sent => sent.length.ms()) == [869; 6]
    scene.run_for(3m)
    expect second.stdout().lines().sorted().join("\n") == texts.map(text => "1 {text}").join("\n")
  })
}

test "the time spent off counts, unless the clock has gone back" {
  in_scene((edit scene) => {
    (clock_change, earliest, latest) = each((0s, 0s, 50ms), (-1h, 10s, 11s))
    options = "{with_state} --airtime 2s --period 10s"
    (relay, first, second) = (scene.relay(options), scene.village(1), scene.village(2))
    first.type_text("2/0 {long}\n")
    scene.run_for(900ms)
    expect second.stdout() == "1 {long}\n"
    kill(relay)
    scene.run_for(12s)
    move_clock(clock_change)

    started = scene.now()
    _ = scene.relay(options)
    first.type_text("2/0 help\n")
    scene.run_for(15s)
    expect scene.sent.size == 2 and earliest <= scene.sent[1].start - started <= latest
    expect second.stdout() == "1 {long}\n1 help\n"
  })
}

test "a packet that its village missed is sent again at once after a restart" {
  in_scene((edit scene) => {
    var relay = scene.relay(with_state)
    scene.village(1).type_text("2 send rice\n")
    scene.run_for(1s)
    kill(relay)
    second = scene.village(2)
    relay = scene.relay(with_state)
    scene.run_for(100ms)
    expect second.stdout() == "1 send rice\n"
    expect final_output(relay)
      == "saved=0 carried=1 broadcasts=1 receipt_frames=0 airtime=23.334ms taken=1"
        + " delivered=1 given_up=0 queued=0\n"

    relay = scene.relay(with_state)
    scene.run_for(30s)
    expect scene.sent.size == 2 and final_output(relay).contains("taken=0")
  })
}

test "a packet's attempts count across a restart, and it's reported once" {
  in_scene((edit scene) => {
    var relay = scene.relay("{with_state} --attempts 3")
    scene.village(1).type_text("2 salt\n")
    scene.run_for(5s)
    expect scene.sent.size == 2
    kill(relay)
    relay = scene.relay("{with_state} --attempts 3")
    scene.run_for(3s)
    expect scene.sent.size == 3 and relay.stdout() == ""
    scene.run_for(100ms)
    expect relay.stdout() == "gave up on packet 0 from 1 to 2\n"

    kill(relay)
    relay = scene.relay("{with_state} --attempts 3")
    scene.run_for(30s)
    expect scene.sent.size == 3 and final_output(relay).contains("taken=0")
  })
}

test "a packet that has had more attempts than the new run allows is given up at once" {
  in_scene((edit scene) => {
    var relay = scene.relay(with_state)
    scene.village(1).type_text("2 salt\n")
    scene.run_until(5s)
    kill(relay)
    relay = scene.relay("{with_state} --attempts 2", warm_up: 50ms)
    expect relay.stdout() == "gave up on packet 0 from 1 to 2\n"
    scene.run_for(10s)
    expect scene.sent.size == 2
    expect final_output(relay)
      == "gave up on packet 0 from 1 to 2\nsaved=0 carried=0 broadcasts=0 receipt_frames=0"
        + " airtime=0s taken=1 delivered=0 given_up=1 queued=0\n"
  })
}

test "a restarted relay doesn't count on what villages had before" {
  in_scene((edit scene) => {
    var first = scene.village(1)
    (relay, second) = (scene.relay(with_state), scene.village(2))
    scene.deaf = [2]
    first.type_text("2 salt\n")
    scene.run_for(1s)
    scene.deaf = [1]
    second.type_text("1 rice\n")
    scene.run_for(1s)
    kill(relay)
    kill(first)

    scene.deaf = []
    first = scene.village(1)
    _ = scene.relay(with_state)
    scene.run_for(10s)
    expect scene.sent.map(sent => sent.ids().size) == [1, 1, 1, 1]
    expect first.stdout() == "2 rice\n" and second.stdout() == "1 salt\n"
  })
}

// No period may have more than this, whichever runs the frames were from.
const tight = "{with_state} --airtime 2s --period 10s --ack-timeout 1s --attempts 3"

fn Scene.judge_airtime(self) {
  for i, last in @sent {
    since = last.start + last.length - 10s
    counted = @sent[..i + 1].filter(sent => sent.start + sent.length > since)
    expect counted.sum(sent => sent.length.micros()) <= 2s.micros()
  }
}

// A run that holds packets, in which each of them is soon given up if its village isn't heard.
const holding = "{tight} --away-after 1 --hold 30s"
const identifying = "{holding} --call-sign ABCDEFGHIJKLM/-0 --identify-every 8s"

table Setup      | options: Str | totals_end: Str   | counts_call_signs: Bool {
  plain          | tight        | "queued=0"        | false
  with_hold      | holding      | "queued=0 held=0" | false
  with_call_sign | identifying  | "queued=0 held=0" | true
}

// A sender forgets a packet at its first broadcast or receipt, so from then on the relay has to see
// it through.
fn Scene.judge_packets(self, printed: Str) {
  for id in @receipts() {
    expect @has_answered(id) or printed.contains("gave up on {id}\n")
  }

  for i, sent in @sent {
    for id in sent.ids() {
      expect @has_answered(id) or printed.contains("gave up on {id}\n")
      expect @broadcasts_of(id) <= 3
    }

    expect @sent[..i].all(earlier => earlier.ids().count(id => sent.ids().has(id)) <= 1)
  }
}

type Ending = stop | kill | power_cut

fn some_time(edit rng: random.Rng) -> Duration {
  (1 + rng.below([2, 300, 3000, 12_000][rng.below(4)])) * 1ms
}

fn Scene.offer_at_random(edit self, edit rng: random.Rng, number: Int) {
  from = u8(1 + rng.below(2))
  payload = List.filled([5, 300, 1024][rng.below(3)], u8(number))
  packet = sample(from, 3 - from, payload, u32(number))
  @answers_on[packet.id] = 1 + rng.below(5)
  @offer(packet, max_wait_ms: 2000)
}

fn Scene.end(edit self, relay: HostProcess, ending: Ending) {
  match ending {
    :stop => relay.signal(:term)
    :kill => relay.signal(:kill)
    :power_cut => power_loss()
  }

  while relay.exit_code() is none { @run_for(100ms) }
}

// Mixes traffic with mishaps, and then lets a last run finish, with a quick disk and its output
// read.
fn Scene.play(edit self, seed: u64, setup: Setup) {
  var rng = random.new(seed), relay = @relay(setup.options, warm_up: 0s)
  for number in 0..40 {
    @run_for(some_time(edit rng))
    match rng.below(10) {
      0 | 1 => {
        @end(relay, Ending.all[rng.below(3)])
        @run_for(some_time(edit rng))
        relay = @relay(setup.options, warm_up: 5ms)

        // Senders say what they have, which acknowledges nothing but lets old partners meet again.
        for id in @answers_on.keys() { @tell_relay(overheard_by(id.from.village, id)) }
      }
      2 => move_clock(-some_time(edit rng))
      3 => set_disk_fault(:slow(some_time(edit rng) / 8), optional: true)
      4 => if rng.below(3) == 0 { relay.close_output() }
      else => @offer_at_random(edit rng, number)
    }
  }

  set_disk_fault(:ok)
  @run_for(some_time(edit rng) * 20)
  @end(relay, :kill)
  relay = @relay(setup.options)
  @run_for(20m)
  (totals, call_signs) = final_output(relay).trim_end().cut_text(" call_signs=")
  expect totals.ends_with(setup.totals_end)
  expect (call_signs is not none) == setup.counts_call_signs
}

test "the rules hold however the relay is restarted, and however slow its disk" (seeds: [u64; 2]) {
  set_time_limit(120s)
  in_scene((edit scene) => {
    since = checkpoint()
    scene.play(each(seeds), each(Setup.all))
    scene.judge_airtime()
    scene.judge_packets(since.output())
    expect not since.was_logged("damaged")
  })
}

// There's room for one frame in each period.
const starved = "{with_state} --airtime 1153ms --period 3s"

// Keeps a packet for village 2 on offer while the relay is restarted again and again. Returns when
// each run began.
fn Scene.pester(edit self, seed: u64, take relay: HostProcess, options: Str) -> List<Duration> {
  var rng = random.new(seed), packet = sample(1, 2), starts = List<Duration>()
  for _ in 0..40 {
    for _ in 0..=rng.below(20) {
      if @has_answered(packet.id) { packet.id.number += 1 }
      @answers_on[packet.id] = 1
      @offer(packet)
      @run_for((100 + rng.below(100)) * 1ms)
    }

    @end(relay, Ending.all[rng.below(3)])
    starts.push(@now())
    relay = @relay(options, warm_up: 5ms)
  }

  starts
}

test "a backlog has its turn on a busy relay, however that's restarted" (seed: u64) {
  in_scene((edit scene) => {
    options = "{starved} --hold 1h --away-after 1"
    relay = scene.relay(options, warm_up: 5ms)
    held = List.filled_by(3, number => sample(1, 3, number: u32(number)))
    for packet in held { scene.offer(packet) }
    scene.run_for(5s)
    expect relay.stdout() == "village 3 is away\n"

    earlier = scene.sent.size
    for packet in held {
      scene.answers_on[packet.id] = scene.broadcasts_of(packet.id) + 1
    }

    scene.tell_relay(:hello(station(3)))
    _ = scene.pester(seed, relay, options)

    var backlog = held.map(packet => packet.id), passes = 0
    for sent in scene.sent[earlier..] {
      oldest = backlog.first() else break
      passes = if sent.ids().has(oldest) { 0 } else { passes + 1 }
      expect passes <= 4
      backlog.retain(id => not sent.ids().has(id))
    }

    expect backlog.size < held.size
  })
}

test "call signs and packets take turns, however the relay is restarted" (seed: u64) {
  in_scene((edit scene) => {
    options = "{starved} --call-sign 9N1RA --identify-every 1s"
    relay = scene.relay(options, warm_up: 0s)
    starts = scene.pester(seed, relay, options)
    expect scene.sent.size > 5
    for i in 1..scene.sent.size {
      (last, next) = (scene.sent[i - 1], scene.sent[i])

      // A cut may have spent a turn on a frame that never went.
      if next.start - last.start >= 6s { continue }

      // A run that has only just begun may have no packet yet.
      is_early = starts.any(start => start <= next.start < start + 20ms)
      expect next.ids().is_empty() != last.ids().is_empty() or (next.ids().is_empty() and is_early)
    }
  })
}

test "each call sign counts against the allowance, whichever write is cut short" {
  in_scene((edit scene) => {
    // After one call sign, the largest frame doesn't fit for a period.
    main_host().start_service(
      relay_line("{with_state} --call-sign 9N1RA --identify-every 1s --airtime 1160ms --period 10s")
    )

    _ = tasks.all(
      () => scene.run_for(3m),
      () => simulate(only: [:crash, :power_loss], () => wait(25s)),
    )

    for i in 1..scene.sent.size { expect scene.sent[i].start - scene.sent[i - 1].start > 10s }
    expect scene.sent.last() is some(last) and scene.now() - last.start < 11s
  })
}

test "no held packet is lost, whichever write is cut short" {
  in_scene((edit scene) => {
    since = checkpoint()
    main_host().start_service(relay_line(holding))
    scene.offer(sample(1, 2))
    scene.run_for(2s)
    packets = [sample(3, 2), sample(4, 2)]
    scene.answers_on[packets[0].id] = 1

    // The senders repeat until they get a receipt, and then village 2 comes back for a moment.
    _ = tasks.all(
      () => {
        while packets.first_where(packet => not scene.receipts().has(packet.id)) is some(packet) {
          scene.offer(packet)
          scene.run_for(1s)
        }

        expect scene.sent.count(sent => not sent.ids().is_empty()) == 1
        scene.tell_relay(:hello(station(2)))
        scene.run_for(3m)
      },
      () => simulate(only: [:crash, :power_loss], () => wait(40s)),
    )

    // A report that couldn't be printed is left to the next run.
    main_host().kill()
    main_host().start()
    scene.run_for(1s)
    scene.judge_airtime()
    scene.judge_packets(since.output())
  })
}

test "the rules hold whichever write is cut short or fails" {
  in_scene((edit scene) => {
    since = checkpoint()
    main_host().start_service(relay_line(tight))
    packets = [sample(1, 2, long), sample(2, 1), sample(3, 4, long)]
    scene.answers_on[packets[1].id] = 2
    for packet in packets { scene.offer(packet, max_wait_ms: 100) }

    // The air has to go on timing frames while `simulate` clears its faults.
    _ = tasks.all(
      () => scene.run_for(5m),
      () => simulate(only: [:crash, :power_loss, :error, :slow], () => wait(80s)),
    )

    // A report that couldn't be printed is left to the next run.
    main_host().kill()
    main_host().start()
    scene.run_for(1s)
    scene.judge_airtime()
    scene.judge_packets(since.output())

    // The only damage here is a journal that the disk keeps failing to read.
    failed_reads = Fs.read.calls.count(call => call.result is :failed(:other))
    expect since.was_logged("damaged") == (failed_reads >= 3)
  })
}

test "after damage the relay says so, and is silent for a period even if it restarts again" {
  in_scene((edit scene) => {
    var relay = scene.relay("{with_state} --period 10s"), rng = random.new(1)
    (first, second) = (scene.village(1), scene.village(2))
    first.type_text("2 salt\n")
    scene.run_for(1s)
    scene.end(relay, :stop)
    write_file(journal_path, List.filled_by(100, _ => u8(rng.below(256))))

    started = scene.now()
    relay = scene.relay("{with_state} --period 10s")
    scene.run_for(1s)
    expect relay.stderr().contains("state was damaged")
    first.type_text("2 help\n")
    scene.run_for(1s)
    if each(false, true) {
      kill(relay)
      relay = scene.relay("{with_state} --period 10s")
    }

    scene.run_for(9s)
    expect scene.sent.size == 2 and 10s <= scene.sent[1].start - started <= 10.1s
    expect second.stdout() == "1 salt\n1 help\n"
  })
}

test "a relay that can't save says why and exits with 1, and sends nothing" {
  in_scene((edit scene) => {
    (fault, is_from_start) = (each(DiskFault.full, DiskFault.error), each(true, false))
    if is_from_start { set_disk_fault(fault) }
    relay = scene.relay(with_state)
    scene.run_for(1s)
    expect relay.exit_code() == if is_from_start { 1 } else { none }

    set_disk_fault(fault, optional: true)
    scene.offer(sample(1, 2))
    scene.run_for(1s)
    expect relay.exit_code() == 1 and relay.stderr().contains("ridge") and scene.sent.is_empty()
  })
}

test "packets that have waited keep their limits on a slow disk, if the margin allows for it" {
  in_scene((edit scene) => {
    _ = scene.relay("{with_state} --max-wait 2s --wake-margin 100ms")
    scene.run_for(1s)
    set_disk_fault(:slow(30ms))
    offered = scene.now()
    for number in 0..16 {
      packet = sample(1, 2, number: u32(number))
      scene.answers_on[packet.id] = 1
      scene.offer(packet, max_wait_ms: 60_000)
    }

    scene.run_for(5s)
    expect scene.sent.size == 16
    expect scene.sent.all(sent => offered + 100ms < sent.start <= offered + 2s)
  })
}

test "a stop signal in the middle of a save exits with 0, and the frame isn't counted" {
  in_scene((edit scene) => {
    var relay = scene.relay(with_state, warm_up: 0s)
    if each(true, false) {
      scene.run_for(1s)
      scene.offer(sample(1, 2))
    }

    set_disk_fault(:slow(100ms))
    scene.run_for(50ms)
    scene.end(relay, :stop)
    expect relay.exit_code() == 0

    relay = scene.relay(with_state)
    scene.run_for(5s)
    expect scene.sent.is_empty() and final_output(relay).contains("taken=0")
  })
}

test "the folder doesn't grow with packets that are finished" {
  in_scene((edit scene) => {
    _ = scene.relay("{with_state} --bit-rate 1000000 --attempts 1 --ack-timeout 5s")
    scene.run_for(1s)
    is_acknowledged = each(true, false)
    for number in 0..200 {
      packet = sample(1, 2, long, u32(number))
      if is_acknowledged { scene.answers_on[packet.id] = 1 }
      scene.offer(packet)
      scene.run_for(30ms)
    }

    scene.run_for(10s)
    expect scene.sent.size == 200
    expect read_file_bytes(journal_path) is some(journal) and journal.size < 20_000
  })
}

test "a journal that's removed under a running relay is written again" {
  in_scene((edit scene) => {
    relay = scene.relay(tight)
    scene.run_for(1s)
    remove_file(journal_path)
    scene.offer(sample(1, 2, long))
    scene.run_for(1s)
    kill(relay)
    restarted = scene.relay(tight)
    scene.run_for(1s)
    scene.offer(sample(3, 4))
    scene.run_for(5s)
    expect scene.sent.size == 1 and not restarted.stderr().contains("damaged")
  })
}

test "a second relay can't have the folder until the first has gone" {
  in_scene((edit scene) => {
    first = scene.relay(with_state, warm_up: 100ms)
    second = run_command(relay_line(with_state, station: 50))
    expect second.exit_code == 1 and second.stderr.contains("another relay is using")
    expect first.exit_code() is none

    first.signal(:kill)
    expect start_command(relay_line(with_state, station: 50)).wait_for_exit(1s) is none
  })
}

test "a plain file in place of the folder is refused, and left as it was" {
  in_scene((edit _) => {
    write_file("ridge/state", "a list of stores")
    result = run_command(relay_line(with_state))
    expect result.exit_code == 1 and result.stderr.contains("ridge/state")
    expect read_file("ridge/state") == "a list of stores"
  })
}

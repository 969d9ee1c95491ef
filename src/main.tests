// These tests run the real main on a simulated network and clock.
import server/scenarios {
  HostProcess, run_command, start_command, udp_connect_to, udp_listen_at, wait, write_bytes,
}
import ./mix { Mix }
import ./packet { Packet }
import ./samples { sample, station }
import ./wire { Broadcast, Frame, Offer }

with scenarios

const relay_line = "relay --listen 127.0.0.1:7000 --in-range 127.0.0.1:7001"

// The scene plays every village, from port 7001.
fn with_relay(options: Str, scene: fn(HostProcess)) {
  scenarios.run(main, autostart: false, () => {
    relay = start_command("{relay_line} {options}")
    wait(100ms)
    udp_listen_at("air", 7001)
    udp_connect_to("air", 7000)
    scene(relay)
  })
}

// Returns the next frame that arrives in time.
fn send(frame: Frame, timeout: Duration = 10ms) -> Frame? {
  wire.decode(write_bytes("air", wire.encode(frame), timeout).bytes())
}

fn listen(timeout: Duration) -> Frame? { wire.decode(write_bytes("air", [], timeout).bytes()) }

fn offer_of(offered: Packet) -> Frame { :offer(Offer { packet: offered, max_wait_ms: 60_000 }) }

fn broadcast_of(packets: [Packet]) -> Frame {
  :broadcast(Broadcast { mix: Mix.of(packets), receipts: [] })
}

fn stop(process: HostProcess) -> Text {
  process.signal(:term)
  expect process.wait_for_exit(1s) == 0
  process.stdout()
}

test "the relay mixes packets that cross, and reports the saving when it stops" {
  with_relay("", relay => {
    expect send(offer_of(sample(1, 2))) is none
    expect send(offer_of(sample(2, 1)), 100ms) == broadcast_of([sample(1, 2), sample(2, 1)])
    expect send(:holding(station(2), sample(1, 2).id)) is none
    expect stop(relay)
      == "saved=1 carried=2 broadcasts=1 receipt_frames=0 airtime=30ms taken=2"
        + " delivered=1 given_up=0 queued=1\n"
  })
}

test "a lone packet leaves at its limit, is retried, and is then given up" {
  with_relay("--max-wait 2s --attempts 2", relay => {
    expect send(offer_of(sample(1, 2)), 1950ms) is none
    expect listen(100ms) == broadcast_of([sample(1, 2)])
    expect listen(2800ms) is none and listen(300ms) == broadcast_of([sample(1, 2)])
    expect listen(10s) is none
    expect relay.stdout() == "gave up on packet 0 from 1 to 2\n"
  })
}

test "every packet is reported, however many are given up at once" {
  // The last of these spends the allowance, so the relay sleeps while they all go unanswered.
  count = 1099
  options = "--max-wait 0s --attempts 1 --ack-timeout 30s --bit-rate 1000000 --airtime 222ms"
  with_relay("{options} --report-every 1h", relay => {
    packets = List.filled_by(count, i => sample(1, u8(2 + i % 2), number: u32(i)))
    for sent in packets { expect send(offer_of(sent)) == broadcast_of([sent]) }
    wait(2m)
    printed = relay.stdout()
    expect printed.count("\n") == count
    expect packets.all(sent => printed.contains("gave up on {sent.id}\n"))
  })
}

test "the relay wakes early, so that a long packet doesn't make the next one late" {
  with_relay("--max-wait 2s", _ => {
    (long, help) = (sample(1, 2, List.filled(1024, u8(0))), sample(3, 4, "help"))
    expect send(offer_of(long), 100ms) is none and send(offer_of(help), 1100ms) is none
    expect listen(60ms) == broadcast_of([long])
    expect listen(840ms) is none and listen(60ms) == broadcast_of([help])
  })
}

test "the relay sets aside its margin for each packet that waits" {
  (options, margin) = each(("", 5ms), ("--wake-margin 100ms", 100ms))
  with_relay("--max-wait 2s {options}", _ => {
    expect send(offer_of(sample(1, 2)), 1s) is none

    // The first packet takes 20 ms, and both have the same limit.
    second = Offer { packet: sample(3, 4), max_wait_ms: 1000 }
    expect send(:offer(second), 978ms - margin * 2) is none
    expect listen(4ms) == broadcast_of([sample(1, 2)])
  })
}

test "the relay is silent while its allowance is spent" {
  with_relay("--max-wait 0s --airtime 1160ms --period 30s", _ => {
    expect send(offer_of(sample(1, 2)), 100ms) == broadcast_of([sample(1, 2)])
    expect send(:holding(station(2), sample(1, 2).id)) is none
    expect send(offer_of(sample(3, 4)), 29s) is none
    expect listen(2s) == broadcast_of([sample(3, 4)])
  })
}

test "the relay reports regularly, and ignores noise" {
  with_relay("--report-every 10s", relay => {
    expect write_bytes("air", "static", 25s).bytes().is_empty()
    expect relay.stdout().count("saved=0 carried=0") == 2
  })
}

test "the relay goes on forwarding when its reports can't be printed" {
  with_relay("--report-every 1s", relay => {
    relay.close_output()
    wait(2s)
    expect send(offer_of(sample(1, 2)), 1s) == broadcast_of([sample(1, 2)])
    expect relay.stderr().contains("a report was lost")
  })
}

test "options that can't work are refused, and so is a port that's in use" {
  with_relay("", _ => {
    (options, exit_code, message) = each(
      ("--airtime 2m", 2, "--airtime is longer than --period"),
      ("--airtime 1s", 2, "too short for the largest frame"),
      ("--max-wait 2m", 2, "from 0s to 1m"),
      ("--attempts 0", 2, "--attempts"),
      ("--bit-rate 0", 2, "--bit-rate"),
      ("--hold 1h", 2, "--hold needs --state"),
      ("--hold 1h --state ridge --attempts 3", 2, "less than --attempts"),
      ("--hold 1h --state ridge --away-after 0", 2, "at least 1"),
      ("--attempts 3 --away-after 0", 1, "7000"),
      ("", 1, "7000"),
    )
    result = run_command("{relay_line} {options}")
    expect result.exit_code == exit_code and result.stderr.contains(message)
  })
}

test "both commands refuse a name in --in-range, and take a numeric address" {
  in_valley(() => {
    command = "{each("relay", "village --id 1")} --listen 127.0.0.1:7000 --in-range"
    refused = start_command("{command} {each("", "127.0.0.1:7002 --in-range")} localhost:7001")
    expect refused.wait_for_exit(1s) == 2 and refused.stderr().contains("--in-range")

    accepted = start_command("{command} {each("127.0.0.1", "[::1]")}:7001")
    expect accepted.wait_for_exit(1s) is none and accepted.stderr().contains("listening")
  })
}

// Village N listens on port 700N, and is heard by the relay and by these neighbors.
fn start_village(id: Int, neighbors: [Int] = []) -> HostProcess {
  in_range = neighbors.map(neighbor => " --in-range 127.0.0.1:700{neighbor}").join("")
  village = start_command(
    "village --id {id} --listen 127.0.0.1:700{id} --in-range 127.0.0.1:7000{in_range}"
  )
  wait(100ms)
  village
}

fn start_relay(options: Str = "") -> HostProcess {
  in_range = [2, 3, 4].map(id => " --in-range 127.0.0.1:700{id}").join("")
  relay = start_command("{relay_line}{in_range} {options}")
  wait(100ms)
  relay
}

fn in_valley(scene: fn()) { scenarios.run(main, autostart: false, scene) }

test "two villages exchange packets in one broadcast, even after their input has ended" {
  in_valley(() => {
    (relay, first, second) = (start_relay(), start_village(1), start_village(2))
    first.type_text("2 Is the pass open?\n")
    first.close_input()
    second.type_text("1 चामल\\x00\n")
    wait(1m - 1s)
    expect stop(first) == "2 चामल\\x00\n" and stop(second) == "1 Is the pass open?\n"
    expect stop(relay).starts_with("saved=1 carried=2 broadcasts=1 receipt_frames=0")
  })
}

test "the example in the README prints the totals that it shows" {
  in_valley(() => {
    (relay, first, second) = (start_relay(), start_village(1), start_village(2))
    first.type_text("2 Is the pass open?\n")
    second.type_text("1 Send rice\n")
    wait(1s)
    expect stop(relay)
      == "saved=1 carried=2 broadcasts=1 receipt_frames=0 airtime=40ms taken=2"
        + " delivered=2 given_up=0 queued=0\n"
  })
}

test "villages that overhear their neighbors share a broadcast" {
  in_valley(() => {
    relay = start_relay()
    villages = [start_village(1, [4]), start_village(2), start_village(3, [2]), start_village(4)]
    villages[0].type_text("2 salt\n")
    villages[2].type_text("4 kerosene\n")
    wait(10s)
    expect villages.map(village => stop(village)) == ["", "1 salt\n", "", "3 kerosene\n"]
    expect stop(relay).starts_with("saved=1 carried=2 broadcasts=1 ")
  })
}

test "a packet waits at its village until the relay comes up" {
  in_valley(() => {
    (first, second) = (start_village(1), start_village(2))
    first.type_text("2 good morning\n")
    wait(9m)
    _ = start_relay()
    wait(1m)
    expect stop(second) == "1 good morning\n" and stop(first) == ""
  })
}

test "a village that has restarted gets its packet, and its new ones aren't taken for repeats" {
  in_valley(() => {
    (relay, first, second) = (start_relay("--max-wait 5s"), start_village(1), start_village(2))
    first.type_text("2 before\n")
    wait(100ms)
    first.signal(:kill)
    restarted = start_village(1)
    second.type_text("1 answer\n")
    wait(20s)
    restarted.type_text("2 after\n")
    wait(20s)
    expect stop(restarted) == "2 answer\n" and stop(second) == "1 before\n1 after\n"
    expect stop(relay).starts_with("saved=0 carried=3 broadcasts=3 ")
  })
}

test "a village says hello whenever it has been silent for long enough" {
  in_valley(() => {
    (option, interval) = each(("", 1m), ("--hello-every 20s", 20s))
    udp_listen_at("air", 7000)
    udp_connect_to("air", 7001)
    village =
      start_command("village --id 1 --listen 127.0.0.1:7001 --in-range 127.0.0.1:7000 {option}")
    expect listen(100ms) is some(:hello(_))
    expect listen(interval - 1s) is none and listen(2s) is some(:hello(_))

    // Any other frame puts it off.
    wait(10s)
    if each(true, false) {
      expect send(broadcast_of([sample(2, 1)])) is some(:holding(_, _))
    } else {
      village.type_text("2 salt\n")
      some(:offer(offer)) = listen(10ms) else panic("a line is offered at once")
      expect send(broadcast_of([offer.packet])) is none
    }

    expect listen(interval - 1s) is none and listen(2s) is some(:hello(_))
  })
}

test "a village logs a call sign when it differs from the last, and doesn't print or answer it" {
  in_valley(() => {
    village = start_village(1)
    udp_listen_at("air", 7000)
    udp_connect_to("air", 7001)
    for call_sign in ["9N1RA", "9N1RA", "-/0", "-/0", "9N1RA"] {
      expect send(:call_sign(call_sign)) is none
    }

    expect stop(village) == ""
    expect village.stderr()
      .ends_with("7001\nthe relay is 9N1RA\nthe relay is -/0\nthe relay is 9N1RA\n")
  })
}

test "a packet that can't be printed isn't acknowledged" {
  in_valley(() => {
    (_, first, second) = (start_relay(), start_village(1), start_village(2))
    second.close_output()
    first.type_text("2 important\n")
    expect second.wait_for_exit(2s) == 1
    restarted = start_village(2)
    wait(10s)
    expect stop(restarted) == "1 important\n"
  })
}

test "a village says what it didn't send, and exits with 1" {
  in_valley(() => {
    (input, message) = each(
      ("\nhello\n", "line 2 wasn't sent: it has to begin with a village's number"),
      ("2 anyone?\n", "the relay hadn't confirmed 1 of the packets"),
    )
    village = start_village(1)
    village.type_text(input)
    wait(1s)
    village.signal(:int)
    expect village.wait_for_exit(1s) == 1 and village.stderr().contains(message)
  })
}

test "a line of any length counts as one line, and the longest packet still goes" {
  in_valley(() => {
    length = each(1025, 65_533, 65_534, 200_000)
    (sender, receiver) = (start_village(1, [2]), start_village(2, [1]))
    longest = `\x00`.repeat(1024)
    sender.type_text("2 {"a".repeat(length)}\n002/65535 {longest}\r\n2 {"b".repeat(length)}")
    sender.close_input()
    wait(1s)
    sender.signal(:term)
    expect sender.wait_for_exit(1s) == 1 and stop(receiver) == "1 {longest}\n"

    reason = "wasn't sent: a packet can't have more than 1,024 bytes"
    expect sender.stderr().ends_with("7001\nline 1 {reason}\nline 3 {reason}\n")
  })
}

test "a village that's stopped in the middle of a long line sends no part of it" {
  in_valley(() => {
    (sender, receiver) = (start_village(1, [2]), start_village(2, [1]))
    sender.type_text("2 {"a".repeat(100_000)}")
    wait(1s)
    sender.signal(:term)
    expect sender.wait_for_exit(1s) == 1 and stop(receiver) == ""
    expect sender.stderr().count("wasn't sent") == 1
  })
}

test "a village that stops with input left over says where it had got to" {
  in_valley(() => {
    village = start_village(1)
    village.type_text("2 anyone?\n".repeat(40))
    wait(1s)
    village.signal(:term)
    expect village.wait_for_exit(1s) == 1
    expect village.stderr()
      .ends_with("the relay hadn't confirmed 16 of the packets\nnothing was sent from line 17 on\n")
  })
}

// Returns the number that follows these words in a log.
fn number_after(log: Str, words: Str) -> Int? {
  (_, rest) = log.cut_text(words)
  (digits, _) = (try rest).cut(' ')
  digits.to_int()
}

type LineCount = Int where 0 <= it <= 40
type Milliseconds = Int where 1 <= it <= 1000
type Ending = signal | failed_print

test "however a village stops, each of its lines has arrived or is owned up to" (
  count: LineCount,
  running_ms: Milliseconds,
  ending: Ending,
  is_relay_up: Bool,
) {
  in_valley(() => {
    if is_relay_up { _ = start_relay("--max-wait 0s") }
    (sender, receiver) = (start_village(1), start_village(2, [1]))
    sender.type_text(List.filled_by(count, i => "2 {i + 1}\n").join(""))
    wait(running_ms * 1ms)
    match ending {
      :signal => sender.signal(:term)
      :failed_print => {
        sender.close_output()
        receiver.type_text("1 unprintable\n")
      }
    }

    exit_code = sender.wait_for_exit(1s)
    wait(2s)
    log = sender.stderr()
    unconfirmed = number_after(log, "hadn't confirmed ") else 0
    first_unsent = number_after(log, "nothing was sent from line ") else count + 1
    arrived = receiver.stdout().count("\n")
    expect receiver.stdout() == List.filled_by(arrived, i => "1 {i + 1}\n").join("")
    expect arrived < first_unsent <= arrived + unconfirmed + 1

    is_clean = ending is :signal and unconfirmed == 0 and first_unsent > count
    expect exit_code == if is_clean { 0 } else { 1 }
  })
}

test "villages that all send at once get each packet once, in any order of events" {
  in_valley(() => {
    _ = start_relay()
    villages = [start_village(1, [2]), start_village(2, [3]), start_village(3)]
    simulate(only: [], () => {
      for i, village in villages {
        for n in 0..4 { village.type_text("{(i + 1) % 3 + 1} packet {n}\n") }
      }

      wait(20s)
    })

    wait(2m)
    for i, village in villages {
      expected = List.filled_by(4, n => "{(i + 2) % 3 + 1} packet {n}")
      output = stop(village)
      expect output.lines().sorted().join("\n") == expected.join("\n")
    }
  })
}

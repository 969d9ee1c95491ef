// Runs the real commands, with no --state, --hold or --call-sign.
import server/scenarios { HostProcess, start_command }
import ./mix { Mix }
import ./packet { Packet }
import ./samples { ack_of, sample }
import ./scenes { final_output, in_scene, kill, stop }
import ./wire { Broadcast, Frame }

with scenarios

// The relay's limit is the shorter.
const patient_ms = 60_000

fn broadcast_of(packets: [Packet]) -> Frame {
  :broadcast(Broadcast { mix: Mix.of(packets), receipts: [] })
}

test "the relay mixes packets that cross, and reports the saving when it stops" {
  in_scene((edit scene) => {
    relay = scene.relay("")
    scene.offer(sample(1, 2), patient_ms)
    expect scene.listen(10ms) == []
    scene.offer(sample(2, 1), patient_ms)
    expect scene.listen(100ms) == [broadcast_of([sample(1, 2), sample(2, 1)])]
    scene.tell_relay(ack_of(sample(1, 2).id))
    expect scene.listen(10ms) == []
    expect final_output(relay)
      == "saved=1 carried=2 broadcasts=1 receipt_frames=0 airtime=30ms taken=2"
        + " delivered=1 given_up=0 queued=1\n"
  })
}

test "a lone packet leaves at its limit, is retried, and is then given up" {
  in_scene((edit scene) => {
    relay = scene.relay("--max-wait 2s --attempts 2")
    scene.offer(sample(1, 2), patient_ms)
    expect scene.listen(1950ms) == [] and scene.listen(100ms) == [broadcast_of([sample(1, 2)])]
    expect scene.listen(2800ms) == [] and scene.listen(300ms) == [broadcast_of([sample(1, 2)])]
    expect scene.listen(10s) == []
    expect relay.stdout() == "gave up on packet 0 from 1 to 2\n"
  })
}

test "every packet is reported, however many are given up at once" {
  // The last of these spends the allowance, so the relay sleeps while they all go unanswered.
  count = 1099
  options = "--max-wait 0s --attempts 1 --ack-timeout 30s --bit-rate 1000000 --airtime 222ms"
  in_scene((edit scene) => {
    relay = scene.relay("{options} --report-every 1h")
    packets = List.filled_by(count, i => sample(1, u8(2 + i % 2), number: u32(i)))
    for sent in packets {
      scene.offer(sent, patient_ms)
      expect scene.listen(10ms) == [broadcast_of([sent])]
    }

    scene.run_for(2m)
    printed = relay.stdout()
    expect printed.count("\n") == count
    expect packets.all(sent => printed.contains("gave up on {sent.id}\n"))
  })
}

test "the relay wakes early, so that a long packet doesn't make the next one late" {
  in_scene((edit scene) => {
    _ = scene.relay("--max-wait 2s")
    (long, help) = (sample(1, 2, List.filled(1024, u8(0))), sample(3, 4, "help"))
    scene.offer(long, patient_ms)
    expect scene.listen(100ms) == []
    scene.offer(help, patient_ms)
    expect scene.listen(1100ms) == [] and scene.listen(60ms) == [broadcast_of([long])]
    expect scene.listen(830ms) == [] and scene.listen(10ms) == [broadcast_of([help])]
  })
}

test "the relay sets aside its margin for each packet that waits" {
  (options, margin) = each(("", 5ms), ("--wake-margin 100ms", 100ms))
  in_scene((edit scene) => {
    _ = scene.relay("--max-wait 2s {options}")
    scene.offer(sample(1, 2), patient_ms)
    expect scene.listen(1s) == []

    // The first packet takes 20 ms, and both have the same limit.
    scene.offer(sample(3, 4), max_wait_ms: 1000)
    expect scene.listen(978ms - margin * 2) == []
    expect scene.listen(4ms) == [broadcast_of([sample(1, 2)])]
  })
}

test "the relay is silent while its allowance is spent" {
  in_scene((edit scene) => {
    _ = scene.relay("--max-wait 0s --airtime 1160ms --period 30s")
    scene.offer(sample(1, 2), patient_ms)
    expect scene.listen(100ms) == [broadcast_of([sample(1, 2)])]
    scene.tell_relay(ack_of(sample(1, 2).id))
    expect scene.listen(10ms) == []
    scene.offer(sample(3, 4), patient_ms)
    expect scene.listen(29s) == [] and scene.listen(2s) == [broadcast_of([sample(3, 4)])]
  })
}

test "the relay reports regularly, and ignores noise" {
  in_scene((edit scene) => {
    relay = scene.relay("--report-every 10s")
    scene.carry("static", 0)
    expect scene.listen(25s) == []
    expect relay.stdout().count("saved=0 carried=0") == 2
  })
}

test "the relay goes on forwarding when its reports can't be printed" {
  in_scene((edit scene) => {
    relay = scene.relay("--report-every 1s")
    relay.close_output()
    scene.run_for(2s)
    scene.offer(sample(1, 2), patient_ms)
    expect scene.listen(1s) == [broadcast_of([sample(1, 2)])]
    expect relay.stderr().contains("a report was lost")
  })
}

test "options that can't work are refused, and so is a port that's in use" {
  in_scene((edit scene) => {
    _ = scene.relay("")
    (options, exit_code, message) = each(
      ("--airtime 2m", 2, "--airtime is longer than --period"),
      ("--airtime 1s", 2, "too short for the largest frame"),
      ("--max-wait 2m", 2, "from 0s to 1m"),
      ("--attempts 0", 2, "--attempts"),
      ("--bit-rate 0", 2, "--bit-rate"),
      ("--hold 1h", 2, "--hold needs --state"),
      ("--hold 1h --state ridge --attempts 3", 2, "less than --attempts"),
      ("--hold 1h --state ridge --away-after 0", 2, "at least 1"),
      ("--attempts 3 --away-after 0", 1, "7000"),
      ("", 1, "7000"),
    )
    second = scene.relay(options)
    expect second.exit_code() == exit_code and second.stderr().contains(message)
  })
}

test "both commands refuse a name in --in-range, and take a numeric address" {
  in_scene((edit _) => {
    command = "{each("relay", "village --id 1")} --listen 127.0.0.1:7000 --in-range"
    refused = start_command("{command} {each("", "127.0.0.1:7002 --in-range")} localhost:7001")
    expect refused.wait_for_exit(1s) == 2 and refused.stderr().contains("--in-range")

    accepted = start_command("{command} {each("127.0.0.1", "[::1]")}:7001")
    expect accepted.wait_for_exit(1s) is none and accepted.stderr().contains("listening")
  })
}

test "two villages exchange packets in one broadcast, even after their input has ended" {
  in_scene((edit scene) => {
    (relay, first, second) = (scene.relay(""), scene.village(1), scene.village(2))
    first.type_text("2 Is the pass open?\n")
    first.close_input()
    second.type_text("1 चामल\\x00\n")
    scene.run_for(1m - 1s)
    expect final_output(first) == "2 चामल\\x00\n"
      and final_output(second) == "1 Is the pass open?\n"
    expect final_output(relay).starts_with("saved=1 carried=2 broadcasts=1 receipt_frames=0")
  })
}

test "the example in the README prints the totals that it shows" {
  in_scene((edit scene) => {
    (relay, first, second) = (scene.relay(""), scene.village(1), scene.village(2))
    first.type_text("2 Is the pass open?\n")
    second.type_text("1 Send rice\n")
    scene.run_for(1s)
    expect final_output(relay)
      == "saved=1 carried=2 broadcasts=1 receipt_frames=0 airtime=40ms taken=2"
        + " delivered=2 given_up=0 queued=0\n"
  })
}

test "an empty packet mixes like any other, and SIGHUP stops the relay" {
  in_scene((edit scene) => {
    (relay, first, second) = (scene.relay(""), scene.village(1), scene.village(2))
    first.type_text("2\n")
    second.type_text("1 rice\n")
    scene.run_for(1s)
    expect second.stdout() == "1 \n" and first.stdout() == "2 rice\n"
    relay.signal(:hup)
    expect relay.wait_for_exit(1s) == 0
    expect relay.stdout()
      == "saved=1 carried=2 broadcasts=1 receipt_frames=0 airtime=29.167ms taken=2"
        + " delivered=2 given_up=0 queued=0\n"
  })
}

test "villages that overhear their neighbors share a broadcast" {
  in_scene((edit scene) => {
    relay = scene.relay("")
    villages = [
      scene.village(1, neighbors: [4]),
      scene.village(2),
      scene.village(3, neighbors: [2]),
      scene.village(4),
    ]
    villages[0].type_text("2 salt\n")
    villages[2].type_text("4 kerosene\n")
    scene.run_for(10s)
    expect villages.map(village => final_output(village)) == ["", "1 salt\n", "", "3 kerosene\n"]
    expect final_output(relay).starts_with("saved=1 carried=2 broadcasts=1 ")
  })
}

test "a packet waits at its village until the relay comes up" {
  in_scene((edit scene) => {
    (first, second) = (scene.village(1), scene.village(2))
    first.type_text("2 good morning\n")
    scene.run_for(9m)
    _ = scene.relay("")
    scene.run_for(1m)
    expect final_output(second) == "1 good morning\n" and final_output(first) == ""
  })
}

test "a village that has restarted gets its packet, and its new ones aren't taken for repeats" {
  in_scene((edit scene) => {
    (relay, first, second) = (scene.relay("--max-wait 5s"), scene.village(1), scene.village(2))
    first.type_text("2 before\n")
    scene.run_for(100ms)
    kill(first)
    restarted = scene.village(1)
    second.type_text("1 answer\n")
    scene.run_for(20s)
    restarted.type_text("2 after\n")
    scene.run_for(20s)
    expect final_output(restarted) == "2 answer\n" and final_output(second) == "1 before\n1 after\n"
    expect final_output(relay).starts_with("saved=0 carried=3 broadcasts=3 ")
  })
}

test "a village says hello whenever it has been silent for long enough" {
  in_scene((edit scene) => {
    (option, interval) = each(("", 1m), ("--hello-every 20s", 20s))
    village = scene.village(1, option)
    expect scene.from_villages is [:hello(_)]
    expect scene.listen(interval - 1s) == [] and scene.listen(2s) is [:hello(_)]

    // Any other frame puts it off.
    scene.run_for(10s)
    if each(true, false) {
      scene.tell_village(1, broadcast_of([sample(2, 1)]))
      expect scene.listen(10ms) is [:ack(_)]
    } else {
      village.type_text("2 salt\n")
      [:offer(offer)] = scene.listen(10ms) else panic("a line is offered at once")
      scene.tell_village(1, broadcast_of([offer.packet]))
      expect scene.listen(10ms) == []
    }

    expect scene.listen(interval - 1s) == [] and scene.listen(2s) is [:hello(_)]
  })
}

test "a village logs a call sign when it differs from the last, and doesn't print or answer it" {
  in_scene((edit scene) => {
    village = scene.village(1)
    for call_sign in ["9N1RA", "9N1RA", "-/0", "-/0", "9N1RA"] {
      scene.tell_village(1, :call_sign(call_sign))
      expect scene.listen(10ms) == []
    }

    expect final_output(village) == ""
    expect village.stderr()
      .ends_with("7001\nthe relay is 9N1RA\nthe relay is -/0\nthe relay is 9N1RA\n")
  })
}

test "a packet that can't be printed isn't acknowledged" {
  in_scene((edit scene) => {
    (_, first, second) = (scene.relay(""), scene.village(1), scene.village(2))
    second.close_output()
    first.type_text("2 important\n")
    scene.run_for(2s)
    expect second.exit_code() == 1
    restarted = scene.village(2)
    scene.run_for(10s)
    expect final_output(restarted) == "1 important\n"
  })
}

test "a village says what it didn't send, and exits with 1" {
  in_scene((edit scene) => {
    (input, message) = each(
      ("\nhello\n", "line 2 wasn't sent: it has to begin with a village's number"),
      ("2 anyone?\n", "the relay hadn't confirmed 1 of the packets"),
    )
    village = scene.village(1)
    village.type_text(input)
    scene.run_for(1s)
    village.signal(:int)
    expect village.wait_for_exit(1s) == 1 and village.stderr().contains(message)
  })
}

test "a line of any length counts as one line, and the longest packet still goes" {
  in_scene((edit scene) => {
    length = each(1025, 65_533, 65_534, 200_000)
    (sender, receiver) = (scene.village(1, neighbors: [2]), scene.village(2, neighbors: [1]))
    longest = `\x00`.repeat(1024)
    sender.type_text("2 {"a".repeat(length)}\n002/65535 {longest}\r\n2 {"b".repeat(length)}")
    sender.close_input()
    scene.run_for(1s)
    expect stop(sender) == 1 and final_output(receiver) == "1 {longest}\n"

    reason = "wasn't sent: a packet can't have more than 1,024 bytes"
    expect sender.stderr().ends_with("7001\nline 1 {reason}\nline 3 {reason}\n")
  })
}

test "a village that's stopped in the middle of a long line sends no part of it" {
  in_scene((edit scene) => {
    (sender, receiver) = (scene.village(1, neighbors: [2]), scene.village(2, neighbors: [1]))
    sender.type_text("2 {"a".repeat(100_000)}")
    scene.run_for(1s)
    expect stop(sender) == 1 and final_output(receiver) == ""
    expect sender.stderr().count("wasn't sent") == 1
  })
}

test "a village that stops with input left over says where it had got to" {
  in_scene((edit scene) => {
    village = scene.village(1)
    village.type_text("2 anyone?\n".repeat(40))
    scene.run_for(1s)
    expect stop(village) == 1
    expect village.stderr()
      .ends_with("the relay hadn't confirmed 16 of the packets\nnothing was sent from line 17 on\n")
  })
}

// Returns the number that follows these words in a log.
fn number_after(log: Str, words: Str) -> Int? {
  (_, rest) = log.cut_text(words)
  (digits, _) = (try rest).cut(' ')
  digits.to_int()
}

type LineCount = Int where 0 <= it <= 40
type Milliseconds = Int where 1 <= it <= 1000
type Ending = signal | failed_print

test "however a village stops, each of its lines has arrived or is owned up to" (
  count: LineCount,
  running_ms: Milliseconds,
  ending: Ending,
  is_relay_up: Bool,
) {
  in_scene((edit scene) => {
    if is_relay_up { _ = scene.relay("--max-wait 0s") }
    (sender, receiver) = (scene.village(1), scene.village(2, neighbors: [1]))
    sender.type_text(List.filled_by(count, i => "2 {i + 1}\n").join(""))
    scene.run_for(running_ms * 1ms)
    match ending {
      :signal => sender.signal(:term)
      :failed_print => {
        sender.close_output()
        receiver.type_text("1 unprintable\n")
      }
    }

    exit_code = sender.wait_for_exit(1s)
    scene.run_for(2s)
    log = sender.stderr()
    unconfirmed = number_after(log, "hadn't confirmed ") else 0
    first_unsent = number_after(log, "nothing was sent from line ") else count + 1
    arrived = receiver.stdout().count("\n")
    expect receiver.stdout() == List.filled_by(arrived, i => "1 {i + 1}\n").join("")
    expect arrived < first_unsent <= arrived + unconfirmed + 1

    is_clean = ending is :signal and unconfirmed == 0 and first_unsent > count
    expect exit_code == if is_clean { 0 } else { 1 }
  })
}

test "villages that all send at once get each packet once, in any order of events" {
  in_scene((edit scene) => {
    _ = scene.relay("")
    villages = [
      scene.village(1, neighbors: [2]),
      scene.village(2, neighbors: [3]),
      scene.village(3),
    ]
    simulate(only: [], () => {
      for i, village in villages {
        for n in 0..4 { village.type_text("{(i + 1) % 3 + 1} packet {n}\n") }
      }

      scene.run_for(20s)
    })

    scene.run_for(2m)
    for i, village in villages {
      expected = List.filled_by(4, n => "{(i + 2) % 3 + 1} packet {n}")
      output = final_output(village)
      expect output.lines().sorted().join("\n") == expected.join("\n")
    }
  })
}

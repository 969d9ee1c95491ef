// Runs the real commands, with a relay that has --call-sign.
import crc
import server/scenarios { HostProcess, write_file }
import ./samples
import ./scenes { Scene, in_scene, kill, last_totals, stop }
import ./wire { Frame }

with scenarios

// Villages 1 and 2 are listening before the relay starts, which is 20 ms into the scene.
fn with_stations(options: Str, play: fn(edit Scene, HostProcess, HostProcess, HostProcess)) {
  in_scene((edit scene) => {
    (first, second) = (scene.village(1), scene.village(2))
    play(edit scene, scene.relay(options), first, second)
  })
}

// Returns when each call sign started, in tenths of a second.
fn call_sign_tenths(scene: Scene) -> List<Int> {
  scene.call_signs().map(sent => sent.start.ms() / 100)
}

fn logged_call_signs(village: HostProcess) -> List<Text> {
  village.stderr()
    .lines()
    .filter_map(line => line.strip_prefix("the relay is ").map(rest => "{rest}"))
}

fn final_totals(relay: HostProcess) -> Text {
  expect stop(relay) == 0
  last_totals(relay)
}

test "a relay with no traffic sends its call sign regularly, and villages log it once" {
  with_stations("--call-sign 9N1RA --identify-every 4s", (edit scene, relay, first, second) => {
    scene.run_until(10s)
    expect call_sign_tenths(scene) == [0, 40, 80] and scene.broadcasts().is_empty()
    expect scene.call_signs().all(sent => sent.frame == :call_sign("9N1RA"))
    expect scene.from_villages is [:hello(_), :hello(_)]
    expect final_totals(relay)
      == "saved=0 carried=0 broadcasts=0 receipt_frames=0 airtime=25.002ms taken=0"
        + " delivered=0 given_up=0 queued=0 call_signs=3"
    for village in [first, second] {
      expect stop(village) == 0 and village.stdout() == ""
      expect logged_call_signs(village) == ["9N1RA"]
    }
  })
}

test "the call sign goes every ten minutes by default" {
  with_stations("--call-sign 9N1RA", (edit scene, _, _, _) => {
    scene.run_until(25m)
    expect call_sign_tenths(scene) == [0, 6000, 12_000]
  })
}

test "call signs aren't counted as broadcasts" {
  with_stations("--call-sign 9N1RA", (edit scene, relay, first, second) => {
    scene.run_until(1s)
    first.type_text("2 Is the pass open?\n")
    second.type_text("1 Send rice\n")
    scene.run_until(2s)
    expect first.stdout() == "2 Send rice\n" and second.stdout() == "1 Is the pass open?\n"
    totals = final_totals(relay)
    expect totals.starts_with("saved=1 carried=2 broadcasts=1 receipt_frames=0")
    expect totals.ends_with("taken=2 delivered=2 given_up=0 queued=0 call_signs=1")
  })
}

test "a busy relay sends its call sign between packets" {
  options = "--call-sign 9N1RA --identify-every 3s --max-wait 0s --airtime 1m"
  with_stations(options, (edit scene, _, first, second) => {
    scene.run_until(1s)
    texts = List.filled_by(8, n => "{n}{"x".repeat(1023)}")
    for text in texts { first.type_text("2 {text}\n") }
    scene.run_until(11s)
    expect call_sign_tenths(scene) == [0, 36, 70, 100]
    expect scene.call_signs().map(next => scene.broadcasts().count(sent => sent.start < next.start))
      == [0, 3, 7, 8]
    expect second.stdout() == texts.map(text => "1 {text}\n").join("")
  })
}

test "a relay that's holding a packet goes on sending its call sign" {
  options = "--call-sign 9N1RA --identify-every 20s --hold 1h --state ridge"
  with_stations(options, (edit scene, relay, first, _) => {
    scene.run_until(1s)
    first.type_text("3 salt\n")
    scene.run_until(50s)
    expect call_sign_tenths(scene) == [0, 200, 400]
    totals = final_totals(relay)
    expect totals.starts_with("saved=0 carried=3 broadcasts=3 receipt_frames=0")
    expect totals.ends_with("queued=1 held=1 call_signs=3")
  })
}

test "the call sign goes at each start, and a village logs a new one" {
  in_scene((edit scene) => {
    first = scene.village(1)
    for run, call_sign in ["9N1RA", "9N1RA", "9N1RA/P"] {
      relay = scene.relay("--call-sign {call_sign} --state ridge")
      scene.run_until((run + 1) * 2s)
      expect final_totals(relay).ends_with(" call_signs=1")
    }

    expect call_sign_tenths(scene) == [0, 20, 40]
    expect logged_call_signs(first) == ["9N1RA", "9N1RA/P"]
  })
}

test "a bad call sign or interval is refused" {
  in_scene((edit scene) => {
    (options, name) = each(
      ("--call-sign ''", "--call-sign"),
      ("--call-sign 9n1ra", "--call-sign"),
      ("--call-sign '9N1 RA'", "--call-sign"),
      ("--call-sign ABCDEFGHIJKLMNOPQ", "--call-sign"),
      ("--call-sign 9N1RA --identify-every 999ms", "--identify-every"),
      ("--identify-every 999ms", "--identify-every"),
    )
    relay = scene.relay(options)
    expect relay.exit_code() == 2 and relay.stderr().contains("{name}: has to be")
  })
}

test "the shortest and longest call signs and intervals are taken" {
  in_scene((edit scene) => {
    (call_sign, option, count) = each(
      ("A", "", 1),
      ("ABCDEFGHIJKLM/-0", "--identify-every 1s", 3),
      ("-A", "--identify-every 2000000h", 1),
    )
    relay = scene.relay("--call-sign={call_sign} {option}")
    scene.run_until(2.5s)
    expect scene.call_signs().map(sent => sent.frame)
      == List.filled(count, Frame.call_sign("{call_sign}"))
    expect stop(relay) == 0
  })
}

test "a relay without a call sign sends none, and a village drops one that isn't valid" {
  with_stations("--identify-every 1s", (edit scene, relay, first, _) => {
    scene.run_until(1s)
    scene.carry([0x08, 0x39, 0x4e, 0x31, 0x52, 0x41, 0x26, 0x94, 0x17, 0x40], 0)
    body = concat([[8], "9n1ra"])
    scene.carry(concat([body, crc.crc32(0, body).be_bytes()]), 1)
    scene.run_until(3s)
    expect scene.sent.is_empty()
    expect logged_call_signs(first).is_empty() and final_totals(relay).ends_with("queued=0")
  })
}

test "packets and call signs both keep going when there's only airtime for one frame a period" {
  options = "--call-sign 9N1RA --identify-every 1s --airtime 1160ms --period 5s"
  with_stations(options, (edit scene, _, first, second) => {
    first.type_text("2 salt\n2 rice\n")
    scene.run_until(28s)
    expect scene.call_signs().map(sent => sent.start.seconds()) == [0, 10, 20, 25]
    expect scene.broadcast_seconds() == [5, 15] and second.stdout() == "1 salt\n1 rice\n"
  })
}

test "an earlier run's call sign counts against the allowance" {
  in_scene((edit scene) => {
    for run in 1..=3 {
      relay = scene.relay("--call-sign 9N1RA --state ridge --airtime 1160ms --period 5s")
      scene.run_until(run * 2s)
      kill(relay)
    }

    expect call_sign_tenths(scene) == [0, 50]
  })
}

test "call signs don't keep a packet off the air when the relay keeps losing power" {
  in_scene((edit scene) => {
    (first, second) = (scene.village(1, "--resend-after 50ms"), scene.village(2))
    for run in 1..=20 {
      relay = scene.relay("--call-sign 9N1RA --state ridge --airtime 1153ms --period 3s")
      scene.run_for(50ms)
      if run == 1 { first.type_text("2 salt\n") }
      scene.run_until(run * 2s)
      if run >= 5 { expect second.stdout() == "1 salt\n" }
      kill(relay)
    }

    starts = scene.sent.map(sent => sent.start)
    expect scene.call_signs().size >= 10
    for i in 1..starts.size { expect starts[i] - starts[i - 1] > 3s }
  })
}

// Returns what each of the relay's frames has carried.
fn contents(scene: Scene) -> List<Text> {
  scene.sent.map(sent => match sent.frame {
    :call_sign(call_sign) => "{call_sign}"
    :broadcast(broadcast) => "{broadcast.mix.bytes.utf8_lossy()}"
    else => panic("a relay sends no other frames")
  })
}

test "call signs take every run that has airtime for only one frame" {
  in_scene((edit scene) => {
    options = "--call-sign 9N1RA --state ridge --airtime 1153ms --period 3s"
    (first, second) = (scene.village(1, "--resend-after 50ms"), scene.village(2))
    first.type_text("2 salt\n")
    scene.run_for(100ms)
    for run in 1..=3 {
      relay = scene.relay(options, warm_up: 1s)
      kill(relay)
      scene.run_for(3s)
      expect contents(scene) == List.filled(run, "9N1RA")
    }

    _ = scene.relay(options, warm_up: 4s)
    expect contents(scene)[3..] == ["9N1RA", "salt"] and second.stdout() == "1 salt\n"
  })
}

test "a folder that was saved just after a call sign gives the first turn to a packet" {
  in_scene((edit scene) => {
    write_file("ridge/journal", samples.held_journal)
    second = scene.village(2)
    relay = scene.relay("--state ridge --call-sign 9N1RA", warm_up: 1s)
    expect contents(scene) == ["salt", "9N1RA", "rice"] and second.stdout() == "1 salt\n1 rice\n"
    expect not relay.stderr().contains("damaged")
  })
}

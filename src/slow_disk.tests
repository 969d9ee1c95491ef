// Runs the real commands, with a relay whose --state is on a slow disk.
import server/scenarios { HostProcess, set_disk_fault }
import ./samples { sample, station }
import ./scenes { Scene, events, in_scene, last_totals, stop }

with scenarios

test "while holds run out one after another, the relay goes on sending and hearing" {
  in_scene((edit scene) => {
    options = "--hold 20s --state ridge --wake-margin 100ms --airtime 1m"
    (relay, first, second) = (scene.relay(options), scene.village(1), scene.village(2))
    first.type_text("3 salt\n")
    while events(relay) != ["village 3 is away"] { scene.run_for(10ms) }

    away = scene.now()
    for n in 0..300 {
      first.type_text("3 line {n}\n")
      scene.run_for(20ms)
    }

    scene.run_until(away + 7s)
    expect stop(relay) == 0
    set_disk_fault(:slow(30ms))
    restarted = scene.relay(options)

    scene.run_until(away + 19.8s)
    second.type_text("1 urgent\n")
    scene.run_until(away + 20.3s)
    expect first.stdout() == "2 urgent\n"

    scene.run_until(away + 21s)
    third = scene.village(3)
    scene.run_until(away + 21.3s)
    expect events(restarted).has("village 3 is back")

    scene.run_until(away + 90s)
    lost = 300 - third.stdout().lines().size
    expect lost <= 70
    expect third.stdout() == List.filled_by(300 - lost, n => "1 line {lost + n}\n").join("")
    expect events(restarted)
      == List.filled_by(1 + lost, n => "gave up on packet {n} from 1 to 3") + ["village 3 is back"]
  })
}

type SyncMillis = Int where 1 <= it <= 4000

// How long it is from one event to the next, as a percentage of a save.
type Pace = Int where 20 <= it <= 300

// What keeps the relay saving: packets for this village are given up one after another.
table Chore        | village: u8 {
  holds_run_out    | 3
  attempts_run_out | 5
}

// What it has to send meanwhile: a packet from village 5 to this village, or a receipt for that.
table Errand     | village: u8 {
  lone_packet    | 2
  mixable_packet | 1
  receipt        | 3
}

test "whatever keeps it saving, the relay hears and sends within a few saves" (
  sync_millis: SyncMillis,
  pace: Pace,
  chore: Chore,
  errand: Errand,
  has_more_to_hold: Bool,
) {
  in_scene((edit scene) => {
    save_millis = sync_millis + 4  // The simulated disk takes that long to write.
    gap = (save_millis * pace).ceil_div(100) * 1ms
    patience = 100 * gap + 1s
    relay = scene.relay(
      "--state ridge --bit-rate 1000000 --airtime 1m --hold {patience * 2} --away-after 1"
        + " --attempts 2 --ack-timeout {patience} --report-every 24h"
    )

    // Villages 3 and 4 are away, and village 5 is heard but never acknowledges anything.
    for village in [u8(3), 4] { scene.offer(sample(1, village)) }
    scene.run_for(patience + 1s)
    expect events(relay) == ["village 3 is away", "village 4 is away"]

    start = scene.now()
    for number in 1..=100 {
      scene.offer(sample(1, chore.village, number: u32(number)))
      scene.run_for(gap)
    }

    for time in [patience - 500ms, 2 * patience - 500ms] {
      scene.run_until(start + time)
      scene.tell_relay(:hello(station(5)))
    }

    scene.run_until(start + 2 * patience)
    set_disk_fault(:slow(sync_millis * 1ms))
    scene.run_for(20 * gap)
    expect events(relay).has("gave up on packet 1 from 1 to {chore.village}")

    packet = sample(5, errand.village)
    scene.offer(packet)
    scene.tell_relay(:hello(station(4)))
    end = scene.now() + 6 * save_millis * 1ms
    while scene.now() < end {
      if has_more_to_hold { scene.offer(sample(6, 3, number: u32(scene.now().ms()))) }
      scene.run_until(min(scene.now() + gap, end))
    }

    expect scene.broadcasts_of(packet.id) > 0 or scene.receipts().has(packet.id)
    expect events(relay).has("village 4 is back")
  })
}

// Each village tracks as many lines for the next, and the last writes to the first.
fn Scene.start_ring(edit self, size: Int, lines: Int, options: Str = "") -> List<HostProcess> {
  villages = List.filled_by(size, i => @village(i + 1, "--track {options}"))
  for i, village in villages {
    village.type_text(List.filled_by(lines, n => "{(i + 1) % size + 1} line {n}\n").join(""))
  }

  villages
}

// Stops them all. Each line has to have been broadcast just once, and reported as delivered.
fn judge_ring(relay: HostProcess, villages: [HostProcess], lines: Int) {
  count = villages.size * lines
  relay.signal(:term)
  expect relay.wait_for_exit(1m) == 0 and events(relay).is_empty()
  expect last_totals(relay).contains(" carried={count} ")
  expect last_totals(relay).contains("taken={count} delivered={count} given_up=0 queued=0")
  for village in villages {
    expect stop(village) == 0 and village.stdout().lines().size == lines
    expect village.stderr().count("was delivered") == lines
  }
}

test "a busy relay on a slow disk doesn't retry or give up what was acknowledged at once" {
  in_scene((edit scene) => {
    (options, sync, time) = each(
      ("--bit-rate 57600 --wake-margin 65ms", 20ms, 90s),
      ("--bit-rate 57600 --wake-margin 65ms --hold 1h", 20ms, 90s),
      ("--wake-margin 155ms", 50ms, 10m),
    )
    relay = scene.relay("--state ridge {options}")
    set_disk_fault(:slow(sync))
    villages = scene.start_ring(10, 50)
    scene.run_for(time)
    judge_ring(relay, villages, 50)
  })
}

type RingSize = Int where 2 <= it <= 6
type LineCount = Int where 1 <= it <= 6
type TimeoutMillis = Int where 5 <= it <= 3000

table Persistence | options: Str {
  one_attempt     | "--attempts 1"
  retrying        | "--attempts 8"
  holding         | "--attempts 2 --hold 0s --away-after 1"
}

test "an acknowledgment that comes in time counts, however slow the disk and busy the air" (
  sync_millis: SyncMillis,
  pace: Pace,
  timeout_millis: TimeoutMillis,
  persistence: Persistence,
  size: RingSize,
  lines: LineCount,
) {
  in_scene((edit scene) => {
    save = (sync_millis + 4) * 1ms
    relay = scene.relay(
      "--state ridge --bit-rate 1000000 --airtime 1m --ack-timeout {timeout_millis}ms"
        + " {persistence.options}"
    )

    set_disk_fault(:slow(sync_millis * 1ms))
    chatter = save * pace / 100
    villages = scene.start_ring(size, lines, "--resend-after {chatter} --hello-every {chatter * 4}")
    scene.run_for(1s + save * (10 + 4 * size * lines))
    judge_ring(relay, villages, lines)
  })
}

test "an acknowledgment counts though the socket filled up while its packet was being saved" {
  in_scene((edit scene) => {
    (relay, _) = (scene.relay("--state ridge --attempts 1"), scene.village(2))
    set_disk_fault(:slow(2s))
    scene.offer(sample(1, 2))
    scene.run_for(1s)
    for _ in 0..5000 { scene.tell_relay(:hello(station(5))) }
    scene.run_until(61s)
    expect last_totals(relay).ends_with("taken=1 delivered=1 given_up=0 queued=0")
  })
}

test "an acknowledgment counts though the relay is stopped before it has finished saving" {
  in_scene((edit scene) => {
    options = "--state ridge --attempts 1"
    (relay, second) = (scene.relay(options), scene.village(2))
    set_disk_fault(:slow(1s))
    scene.offer(sample(1, 2))
    scene.run_for(1.5s)
    expect second.stdout() == "1 hello\n"
    relay.signal(:term)
    expect relay.wait_for_exit(5s) == 0
    expect last_totals(relay).ends_with("taken=1 delivered=1 given_up=0 queued=0")

    restarted = scene.relay(options)
    scene.run_for(30s)
    expect events(restarted).is_empty()
  })
}

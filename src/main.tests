// These tests run the real main on a simulated network and clock.
import server/scenarios {
  HostProcess, run_command, start_command, udp_connect_to, udp_listen_at, wait, write_bytes,
}
import ./mix { Mix }
import ./packet { Packet }
import ./samples { sample, station }
import ./wire { Broadcast, Frame, Offer }

with scenarios

const relay_line = "relay --listen 127.0.0.1:7000 --in-range 127.0.0.1:7001"

// The scene plays every village, from port 7001.
fn with_relay(options: Str, scene: fn(HostProcess)) {
  scenarios.run(main, autostart: false, () => {
    relay = start_command("{relay_line} {options}")
    wait(100ms)
    udp_listen_at("air", 7001)
    udp_connect_to("air", 7000)
    scene(relay)
  })
}

// Returns the next frame that arrives in time.
fn send(frame: Frame, timeout: Duration = 10ms) -> Frame? {
  wire.decode(write_bytes("air", wire.encode(frame), timeout).bytes())
}

fn listen(timeout: Duration) -> Frame? { wire.decode(write_bytes("air", [], timeout).bytes()) }

fn offer_of(offered: Packet) -> Frame { :offer(Offer { packet: offered, max_wait_ms: 60_000 }) }

fn broadcast_of(packets: [Packet]) -> Frame {
  :broadcast(Broadcast { mix: Mix.of(packets), receipts: [] })
}

fn stop(process: HostProcess) -> Text {
  process.signal(:term)
  expect process.wait_for_exit(1s) == 0
  process.stdout()
}

test "the relay mixes packets that cross, and reports the saving when it stops" {
  with_relay("", relay => {
    expect send(offer_of(sample(1, 2))) is none
    expect send(offer_of(sample(2, 1)), 100ms) == broadcast_of([sample(1, 2), sample(2, 1)])
    expect send(:holding(station(2), sample(1, 2).id)) is none
    expect stop(relay)
      == "saved=1 carried=2 broadcasts=1 receipt_frames=0 airtime=30ms taken=2"
        + " delivered=1 given_up=0 queued=1\n"
  })
}

test "a lone packet leaves at its limit, is retried, and is then given up" {
  with_relay("--max-wait 2s --attempts 2", relay => {
    expect send(offer_of(sample(1, 2)), 1950ms) is none
    expect listen(100ms) == broadcast_of([sample(1, 2)])
    expect listen(2800ms) is none and listen(300ms) == broadcast_of([sample(1, 2)])
    expect listen(10s) is none
    expect relay.stdout() == "gave up on packet 0 from 1 to 2\n"
  })
}

test "the relay is silent while its allowance is spent" {
  with_relay("--max-wait 0s --airtime 1160ms --period 30s", _ => {
    expect send(offer_of(sample(1, 2)), 100ms) == broadcast_of([sample(1, 2)])
    expect send(:holding(station(2), sample(1, 2).id)) is none
    expect send(offer_of(sample(3, 4)), 29s) is none
    expect listen(2s) == broadcast_of([sample(3, 4)])
  })
}

test "the relay reports regularly, and ignores noise" {
  with_relay("--report-every 10s", relay => {
    expect write_bytes("air", "static", 25s).bytes().is_empty()
    expect relay.stdout().count("saved=0 carried=0") == 2
  })
}

test "the relay goes on forwarding when its reports can't be printed" {
  with_relay("--report-every 1s", relay => {
    relay.close_output()
    wait(2s)
    expect send(offer_of(sample(1, 2)), 1s) == broadcast_of([sample(1, 2)])
    expect relay.stderr().contains("a report was lost")
  })
}

test "options that can't work are refused, and so is a port that's in use" {
  with_relay("", _ => {
    (options, exit_code, message) = each(
      ("--airtime 2m", 2, "--airtime is longer than --period"),
      ("--airtime 1s", 2, "too short for the largest frame"),
      ("--max-wait 2m", 2, "from 0s to 1m"),
      ("--attempts 0", 2, "--attempts"),
      ("--bit-rate 0", 2, "--bit-rate"),
      ("", 1, "7000"),
    )
    result = run_command("{relay_line} {options}")
    expect result.exit_code == exit_code and result.stderr.contains(message)
  })
}

// Runs the real commands, with a village that has --track.
import server/scenarios { HostProcess }
import ./scenes { events, in_scene, kill, last_totals, stop }

with scenarios

fn fates(village: HostProcess) -> List<Text> {
  village.stderr().lines().filter(line => line.starts_with("line ")).map(line => "{line}")
}

test "a sender is told that its line is held, and then that it was delivered" {
  in_scene((edit scene) => {
    (relay, first) = (scene.relay(), scene.village(1, "--track"))
    first.type_text("2 the doctor comes on Friday\n")
    scene.run_until(10s)
    expect scene.broadcast_seconds() == [0, 3, 6]
    expect events(relay) == ["village 2 is away"] and fates(first) == ["line 1 is held"]

    scene.run_until(100s)
    expect scene.sent.all(sent => sent.start < 10s)
    second = scene.village(2)
    scene.run_for(100ms)
    expect events(relay) == ["village 2 is away", "village 2 is back"]
    expect second.stdout() == "1 the doctor comes on Friday\n"
    expect fates(first) == ["line 1 is held", "line 1 was delivered"]

    expect stop(first) == 0 and stop(relay) == 0
    expect last_totals(relay).starts_with("saved=0 carried=4 broadcasts=4 receipt_frames=2 ")
    expect last_totals(relay).ends_with("taken=1 delivered=1 given_up=0 queued=0 held=0")
  })
}

test "a hold runs out across a restart, and the sender is told" {
  in_scene((edit scene) => {
    options = "--hold 20s --state ridge"
    (relay, first) = (scene.relay(options), scene.village(1, "--track"))
    first.type_text("2 salt\n")
    scene.run_until(12s)
    kill(relay)
    scene.run_until(15s)
    restarted = scene.relay(options)
    scene.run_until(19.9s)
    expect events(restarted).is_empty()
    scene.run_until(20.1s)
    expect events(restarted) == ["gave up on packet 0 from 1 to 2"]
    expect scene.broadcast_seconds() == [0, 3, 6]
    expect fates(first) == ["line 1 is held", "line 1 was given up"] and stop(first) == 1
  })
}

test "a sender that heard nothing for a while still learns how each line ended" {
  in_scene((edit scene) => {
    (_, first, second) =
      (scene.relay("--attempts 2"), scene.village(1, "--track"), scene.village(2))
    scene.deaf = [1]
    first.type_text("2 salt\n3 rice\n")
    scene.run_until(20s)
    scene.deaf = []
    scene.run_until(80s)
    expect fates(first) == ["line 1 was delivered", "line 2 was given up"]
    expect second.stdout() == "1 salt\n" and stop(first) == 1
  })
}

test "a sender that misses the news gets it by asking" {
  in_scene((edit scene) => {
    (_, first) = (scene.relay(), scene.village(1, "--track"))
    first.type_text("\n2 salt\n")
    scene.run_until(1s)
    scene.deaf = [1]
    scene.run_until(30s)
    scene.deaf = []
    scene.run_until(41s)
    expect fates(first) == ["line 2 is held"]

    scene.deaf = [1]
    _ = scene.village(2)
    scene.run_until(50s)
    scene.deaf = []
    scene.run_until(61s)
    expect fates(first) == ["line 2 is held", "line 2 was delivered"] and stop(first) == 0
  })
}

test "a line that a restarted relay has lost has an unknown fate" {
  in_scene((edit scene) => {
    (relay, first) = (scene.relay(""), scene.village(1, "--track"))
    first.type_text("2 salt\n")
    scene.run_until(2s)
    kill(relay)
    _ = scene.relay("")
    scene.run_until(1m)
    expect fates(first) == ["line 1 has an unknown fate"] and stop(first) == 1
  })
}

test "a packet that's being retried is still tracked after a restart with --state" {
  in_scene((edit scene) => {
    (relay, first) = (scene.relay("--state ridge"), scene.village(1, "--track"))
    first.type_text("2 salt\n")
    scene.run_until(2s)
    kill(relay)
    _ = (scene.village(2), scene.relay("--state ridge"))
    scene.run_until(3s)
    expect fates(first) == ["line 1 was delivered"]
  })
}

test "tracking doesn't hold up the input, and a village that stops counts what's on its way" {
  in_scene((edit scene) => {
    (_, first, _) = (scene.relay(), scene.village(1, "--track"), scene.village(3))
    first.type_text("2 salt\n")
    scene.run_until(10s)
    first.type_text("2 rice\n".repeat(40) + "3 tea\n")
    scene.run_until(15s)
    expect fates(first).size == 42 and fates(first).last() == "line 42 was delivered"
    expect stop(first) == 1
    expect first.stderr().ends_with("it stopped with 41 of the packets still on their way\n")
  })
}

test "a sender that hears the acknowledgment itself needs no relay" {
  in_scene((edit scene) => {
    first = scene.village(1, "--track", neighbors: [2])
    second = scene.village(2, neighbors: [1])
    first.type_text("2 salt\n")
    scene.run_for(1s)
    expect second.stdout() == "1 salt\n" and fates(first) == ["line 1 was delivered"]
    expect stop(first) == 0
    expect first.stderr().ends_with("it stopped with 0 of the packets still on their way\n")
  })
}

test "a hold that ran out while the relay was off ends its packet, though the village is on" {
  in_scene((edit scene) => {
    options = "--hold 20s --state ridge"
    (relay, first) = (scene.relay(options), scene.village(1, "--track"))
    first.type_text("2 salt\n")
    scene.run_until(12s)
    expect stop(relay) == 0
    scene.run_until(15s)
    second = scene.village(2)
    scene.run_until(25s)
    restarted = scene.relay(options)
    scene.run_until(26s)
    expect events(restarted) == ["gave up on packet 0 from 1 to 2"]
    expect fates(first) == ["line 1 is held", "line 1 was given up"] and stop(first) == 1
    expect second.stdout() == ""
  })
}

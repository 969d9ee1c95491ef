// Runs the real commands, with a relay that has --hold.
import server/scenarios
import ./scenes { events, in_scene, kill, last_totals, stop }

with scenarios

test "a dead village's packets don't starve others, and arrive in order when it's back" {
  in_scene((edit scene) => {
    relay = scene.relay()
    (first, third, fourth) = (scene.village(1), scene.village(3), scene.village(4))
    texts = List.filled_by(20, n => "{n.zero_pad(2)}{"x".repeat(1022)}")
    for text in texts { first.type_text("2 {text}\n") }
    scene.run_until(5.5s)
    expect scene.sent.size == 6 and events(relay).is_empty()
    scene.run_until(6s)
    expect events(relay) == ["village 2 is away"]

    scene.run_until(10s)
    third.type_text("4/0 help\n")
    scene.run_until(61s)
    expect fourth.stdout() == "3 help\n"
    scene.run_until(65s)
    expect stop(first) == 0
    scene.run_until(121s)
    expect last_totals(relay).contains("carried=7 broadcasts=7")
    expect last_totals(relay).ends_with("taken=21 delivered=1 given_up=0 queued=20 held=20")

    scene.run_until(130s)
    second = scene.village(2)
    scene.run_until(131s)
    frames = scene.sent.size
    third.type_text("4/0 water\n")
    scene.run_until(132s)
    expect scene.sent[frames].broadcast.mix.bytes == "water".bytes
    expect fourth.stdout() == "3 help\n3 water\n"

    scene.run_until(6m)
    expect second.stdout() == texts.map(text => "1 {text}\n").join("")
    expect events(relay) == ["village 2 is away", "village 2 is back"]
  })
}

test "a held packet's sender can be switched off, and the relay restarted" {
  in_scene((edit scene) => {
    (relay, first) = (scene.relay(), scene.village(1))
    first.type_text("2 salt\n")
    scene.run_until(12s)
    first.type_text("2/0 rice\n")
    scene.run_until(13s)
    expect stop(first) == 0
    scene.run_until(14s)
    kill(relay)
    restarted = scene.relay()

    scene.run_until(20s)
    expect scene.broadcast_seconds() == [0, 3, 6]
    second = scene.village(2)
    scene.run_for(100ms)
    expect second.stdout() == "1 salt\n1 rice\n" and events(restarted) == ["village 2 is back"]
  })
}

test "a village that was cut off is brought back by its next hello" {
  in_scene((edit scene) => {
    (relay, first, second) =
      (scene.relay(), scene.village(1), scene.village(2, "--hello-every 20s"))
    scene.run_until(1s)
    (scene.unheard, scene.deaf) = ([2], [2])
    scene.run_until(2s)
    first.type_text("2 salt\n")
    scene.run_until(12s)
    expect events(relay) == ["village 2 is away"]
    scene.run_until(30s)
    (scene.unheard, scene.deaf) = ([], [])
    scene.run_until(41s)
    expect scene.broadcast_seconds() == [2, 5, 8, 40] and second.stdout() == "1 salt\n"
  })
}

test "a village that's heard but can't hear uses up a packet's attempts" {
  in_scene((edit scene) => {
    (relay, first, _) = (scene.relay(), scene.village(1), scene.village(2, "--hello-every 20s"))
    scene.deaf = [2]
    scene.run_until(2s)
    first.type_text("2 salt\n")
    scene.run_until(46s)
    expect scene.broadcast_seconds() == [2, 5, 8, 20, 23, 26, 40, 43]
    expect not relay.stdout().contains("gave up")
    scene.run_until(47s)
    expect relay.stdout().ends_with("village 2 is back\ngave up on packet 0 from 1 to 2\n")
  })
}

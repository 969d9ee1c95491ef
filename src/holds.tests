// Runs the real commands, with a relay that has --hold.
import codec
import server/scenarios { move_clock, write_file }
import ./scenes { events, in_scene, kill, last_totals, stop }

with scenarios

test "a dead village's packets don't starve others, and arrive in order when it's back" {
  in_scene((edit scene) => {
    relay = scene.relay()
    (first, third, fourth) = (scene.village(1), scene.village(3), scene.village(4))
    texts = List.filled_by(20, n => "{n.zero_pad(2)}{"x".repeat(1022)}")
    for text in texts { first.type_text("2 {text}\n") }
    scene.run_until(5.5s)
    expect scene.sent.size == 6 and events(relay).is_empty()
    scene.run_until(6s)
    expect events(relay) == ["village 2 is away"]

    scene.run_until(10s)
    third.type_text("4/0 help\n")
    scene.run_until(61s)
    expect fourth.stdout() == "3 help\n"
    scene.run_until(65s)
    expect stop(first) == 0
    scene.run_until(121s)
    expect last_totals(relay).contains("carried=7 broadcasts=7")
    expect last_totals(relay).ends_with("taken=21 delivered=1 given_up=0 queued=20 held=20")

    scene.run_until(130s)
    second = scene.village(2)
    scene.run_until(131s)
    frames = scene.sent.size
    third.type_text("4/0 water\n")
    scene.run_until(132s)
    expect scene.sent[frames].broadcast()?.mix.bytes == "water".bytes
    expect fourth.stdout() == "3 help\n3 water\n"

    scene.run_until(6m)
    expect second.stdout() == texts.map(text => "1 {text}\n").join("")
    expect events(relay) == ["village 2 is away", "village 2 is back"]
  })
}

test "a held packet's sender can be switched off, and the relay restarted" {
  in_scene((edit scene) => {
    (relay, first) = (scene.relay(), scene.village(1))
    first.type_text("2 salt\n")
    scene.run_until(12s)
    first.type_text("2/0 rice\n")
    scene.run_until(13s)
    expect stop(first) == 0
    scene.run_until(14s)
    kill(relay)
    restarted = scene.relay()

    scene.run_until(20s)
    expect scene.broadcast_seconds() == [0, 3, 6]
    second = scene.village(2)
    scene.run_for(100ms)
    expect second.stdout() == "1 salt\n1 rice\n" and events(restarted) == ["village 2 is back"]
  })
}

test "a village that was cut off is brought back by its next hello" {
  in_scene((edit scene) => {
    (relay, first, second) =
      (scene.relay(), scene.village(1), scene.village(2, "--hello-every 20s"))
    scene.run_until(1s)
    (scene.unheard, scene.deaf) = ([2], [2])
    scene.run_until(2s)
    first.type_text("2 salt\n")
    scene.run_until(12s)
    expect events(relay) == ["village 2 is away"]
    scene.run_until(30s)
    (scene.unheard, scene.deaf) = ([], [])
    scene.run_until(41s)
    expect scene.broadcast_seconds() == [2, 5, 8, 40] and second.stdout() == "1 salt\n"
  })
}

test "a village that's heard but can't hear uses up a packet's attempts" {
  in_scene((edit scene) => {
    (relay, first, _) = (scene.relay(), scene.village(1), scene.village(2, "--hello-every 20s"))
    scene.deaf = [2]
    scene.run_until(2s)
    first.type_text("2 salt\n")
    scene.run_until(46s)
    expect scene.broadcast_seconds() == [2, 5, 8, 20, 23, 26, 40, 43]
    expect not relay.stdout().contains("gave up")
    scene.run_until(47s)
    expect relay.stdout().ends_with("village 2 is back\ngave up on packet 0 from 1 to 2\n")
  })
}

test "a village's unanswered broadcasts count across a restart" {
  in_scene((edit scene) => {
    (relay, first) = (scene.relay(), scene.village(1))
    first.type_text("2 salt\n")
    scene.run_until(5s)
    kill(relay)
    restarted = scene.relay()
    scene.run_until(9s)
    expect scene.broadcast_seconds() == [0, 3, 5] and events(restarted) == ["village 2 is away"]
  })
}

test "a backlog keeps its order and still gives way after a restart" {
  in_scene((edit scene) => {
    options = "--hold 1h --state ridge --airtime 1m"
    (relay, first, third) = (scene.relay(options), scene.village(1), scene.village(3))
    texts = List.filled_by(8, n => "{n}{"x".repeat(1023)}")
    for text in texts { first.type_text("2 {text}\n") }
    scene.run_until(10s)
    second = scene.village(2)
    scene.run_until(11s)
    kill(relay)
    _ = scene.relay(options)
    frames = scene.sent.size
    third.type_text("1/0 water\n")
    scene.run_until(30s)
    expect scene.sent[frames].broadcast()?.mix.bytes == "water".bytes
    expect second.stdout() == texts.map(text => "1 {text}\n").join("")
  })
}

fn long_lines(village: Int, count: Int) -> Text {
  List.filled_by(count, n => "{village} {n.zero_pad(3)}{"x".repeat(997)}\n").join("")
}

test "steady traffic doesn't keep a backlog waiting" {
  in_scene((edit scene) => {
    (relay, first, _) =
      (scene.relay("--hold 1m --state ridge"), scene.village(1, "--track"), scene.village(2))
    first.type_text("3 medicine\n")
    scene.run_until(10s)
    expect events(relay) == ["village 3 is away"]
    first.type_text(long_lines(2, 100))
    scene.run_until(20s)
    earlier = scene.destinations().size
    third = scene.village(3)
    scene.run_until(90s)
    expect scene.destinations()[earlier..earlier + 5] == [2, 2, 2, 2, 3]
    expect third.stdout() == "1 medicine\n" and first.stderr().contains("line 1 was delivered")
  })
}

test "a backlog takes every fifth broadcast from a busy relay" {
  in_scene((edit scene) => {
    relay = scene.relay("--hold 1h --state ridge --max-wait 0s --airtime 1m")
    (first, second) = (scene.village(1), scene.village(2))
    first.type_text("3 a\n3 b\n3 c\n3 d\n3 e\n")
    scene.run_until(10s)
    expect events(relay) == ["village 3 is away"]
    first.type_text(long_lines(2, 30))
    scene.run_until(12s)
    earlier = scene.destinations().size
    third = scene.village(3)
    scene.run_until(1m)
    expect scene.destinations()[earlier..earlier + 25]
      == List.filled_by(25, n => if n % 5 == 4 { 3 } else { 2 })
    expect third.stdout() == "1 a\n1 b\n1 c\n1 d\n1 e\n" and second.stdout() == long_lines(1, 30)
  })
}

test "a full queue for a village that's away stops its sender's other lines" {
  in_scene((edit scene) => {
    relay = scene.relay("--hold 1h --state ridge --bit-rate 1000000")
    (first, second) = (scene.village(1), scene.village(2))
    first.type_text("3 n1\n")
    scene.run_until(10s)
    expect events(relay) == ["village 3 is away"]
    first.type_text(List.filled_by(1039, n => "3 n{n + 2}\n").join("") + "2 salt\n")
    scene.run_for(30s)
    expect stop(relay) == 0 and stop(first) == 1 and stop(second) == 0 and second.stdout() == ""
    expect last_totals(relay).ends_with("taken=1024 delivered=0 given_up=0 queued=1024 held=1024")
    expect first.stderr().ends_with(
      "the relay hadn't confirmed 16 of the packets\nnothing was sent from line 1041 on\n"
    )
  })
}

test "a run without --hold sends the held packets, and forgets who was away" {
  in_scene((edit scene) => {
    (relay, first) = (scene.relay(), scene.village(1))
    first.type_text("2 salt\n")
    scene.run_until(12s)
    first.type_text("2 rice\n2 tea\n")
    scene.run_until(13s)
    kill(relay)
    second = scene.village(2)
    plain = scene.relay("--state ridge")
    scene.run_until(14s)
    expect second.stdout() == "1 salt\n1 rice\n1 tea\n" and stop(plain) == 0
    expect plain.stdout().ends_with("taken=3 delivered=3 given_up=0 queued=0\n")

    holding = scene.relay()
    first.type_text("2 oil\n")
    scene.run_until(15s)
    expect second.stdout().ends_with("1 oil\n") and events(holding).is_empty()
  })
}

test "a hold runs out though the relay keeps restarting with its clock set back" {
  in_scene((edit scene) => {
    options = "--hold 30s --state ridge"
    var relay = scene.relay(options)
    scene.village(1).type_text("2 salt\n")
    scene.run_until(10s)

    // The first run last saved at 9.6 s, and each of these does at 4 s. No other time counts.
    for _ in 0..5 {
      expect not relay.stdout().contains("gave up")
      kill(relay)
      move_clock(-1h)
      relay = scene.relay(options)
      scene.run_for(5s)
    }

    expect events(relay) == ["gave up on packet 0 from 1 to 2"] and scene.sent.size == 3
  })
}

// The version before --hold wrote this, after it had broadcast `2 salt` twice.
const old_journal = "bWl4ZXIgMQoAAAAAAAABEGGO/kwAAAAAAAAAYoMcACsIq+0BHt3NTNubZAZjwZYngiQfxbU64EQP"
  + "Gd9KwQTvg3MbziZnVQGCqkTYXURzYWx0g2EKuBV2awKCeV2ojwEbrlWWeQChA2EKuBV2awKCeV2ojwEbrlWWeQDB"
  + "eujgMjFoAwAAAAAAAAA9gxwAKwir7RkeKB769Uzbm2QGYcF66IICY8W1oQKqRNhdRHNhbHSDYQq4FXZrAoJ5XaiP"
  + "ARuuVZZ5ABnfSjUonBoAAAAAAAAAGYMcACsIq+0ZlkIechBN25tkBmHBHs0ZAEI/v2acAAAAAAAAABSDHAArCKvt"
  + "GhSDBx7wUFTbm2QGYFwO6zQ="

test "a folder from before --hold still opens, and its packets can be held" {
  in_scene((edit scene) => {
    move_clock(Moment.from_seconds(1_700_000_000) - Clock.now())  // So no time was spent off.
    write_file("ridge/journal", codec.from_base64(old_journal) else panic("it's in base64"))
    relay = scene.relay()
    scene.run_until(20s)
    second = scene.village(2)
    scene.run_until(21s)
    expect events(relay) == ["village 2 is away", "village 2 is back"]
    expect second.stdout() == "1 salt\n"
  })
}

// The version before turns were saved wrote this, with `2 salt` and `2 rice` held.
const journal_without_turns = "bWl4ZXIgMQoAAAAAAAACOQgRNeMAAAAAAAAAGYMcACsIq+0BHpPiDZShZAZiwXro"
  + "4MG7ZmBS67P/AAAAAAAAACODHAArCKvtGSsBHr3jDZShZAZiwbtmYMF66IICY8W1YBmOIMz1HgEAAAAAAAAAGYMcACsI"
  + "q+0ZtgEeSeQNlKFkBmHBHs0ZbQEgoTRmAAAAAAAAAGGDHAArCKvtGiybBx6+fRWUoWQGYsG7ZqEDBE/YXZ+XGfUMg2EK"
  + "uBV2awKCeV2ojwEb7FaoTgAAwXroggJjxbWhAqpE2F1Ec2FsdINhCrgVdmsCgnldqI8BG+xWqE4AGd9KdIqkVAAAAAAA"
  + "AAAsgxwAKwir7RqDnQceFoAVlKFkBmLBHs0aCp0HwvWxAoMMH6hxRXQAARrp5wfRoKwHAAAAAAAAAG6DHAArCKvtGsf1"
  + "Ch5Z2BiUoWQGYsEE74ZzG84mBE9nVYmLn5cBgqpE2F1Ec2FsdINhCrgVdmsCgnldqI8BG+xWqE4AGfUMoQNhCrgVdmsC"
  + "gnldqI8BG+xWqE4AAQDC9bECgwwfqHFFdAEBGunnBwl0eKMAAAAAAAAAWoMcACsIq+0abVEPHgA0HZShZAZjwQTvhnMb"
  + "ziYET2dViYuflwCCqkTYXURyaWNlg2EKuBV2awKCeV2ojwEb7FaoTgEaLVEPYAEAwbtmYMF66IICY8W1YBlXN87g+lgA"
  + "AAAAAAAAG4McACsIq+0aZVQPHvc2HZShZAZhwR7NGvpTDyBWkdU="

test "a folder from before turns were saved still opens, and the call sign goes first" {
  in_scene((edit scene) => {
    move_clock(Moment.from_seconds(1_700_000_000) - Clock.now())
    journal = codec.from_base64(journal_without_turns) else panic("it's in base64")
    write_file("ridge/journal", journal)
    second = scene.village(2)
    relay = scene.relay("--state ridge --call-sign 9N1RA")
    scene.run_until(1s)
    expect second.stdout() == "1 salt\n1 rice\n" and not relay.stderr().contains("damaged")
    expect scene.call_signs()[0].start < scene.broadcasts()[0].start
  })
}

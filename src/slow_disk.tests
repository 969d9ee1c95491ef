// Runs the real commands, with a relay whose --state is on a slow disk.
import server/scenarios { set_disk_fault }
import ./scenes { events, in_scene, stop }

with scenarios

test "while holds run out one after another, the relay goes on sending and hearing" {
  in_scene((edit scene) => {
    options = "--hold 20s --state ridge --wake-margin 100ms --airtime 1m"
    (relay, first, second) = (scene.relay(options), scene.village(1), scene.village(2))
    first.type_text("3 salt\n")
    while events(relay) != ["village 3 is away"] { scene.run_for(10ms) }

    away = scene.now()
    for n in 0..300 {
      first.type_text("3 line {n}\n")
      scene.run_for(20ms)
    }

    scene.run_until(away + 7s)
    expect stop(relay) == 0
    set_disk_fault(:slow(30ms))
    restarted = scene.relay(options)

    scene.run_until(away + 19.8s)
    second.type_text("1 urgent\n")
    scene.run_until(away + 20.3s)
    expect first.stdout() == "2 urgent\n"

    scene.run_until(away + 21s)
    third = scene.village(3)
    scene.run_until(away + 21.3s)
    expect events(restarted).has("village 3 is back")

    scene.run_until(away + 90s)
    lost = 300 - third.stdout().lines().size
    expect lost <= 70
    expect third.stdout() == List.filled_by(300 - lost, n => "1 line {lost + n}\n").join("")
    expect events(restarted)
      == List.filled_by(1 + lost, n => "gave up on packet {n} from 1 to 3") + ["village 3 is back"]
  })
}

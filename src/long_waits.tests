// Runs the real main as a relay, with timers that overrun as a real machine's do.
import server/scenarios
import ./main
import ./samples { sample }
import ./scenes { Scene }

with scenarios

// Linux lets a wait run over by a thousandth of its length, or five under `nice`.
data SlackTimer { divisor: Int = 1000 }

SlackTimer is Timer {
  fn sleep(self, time: Duration) -> Timer.sleep { Timer.sleep(time + time / @divisor) }
  forward block_core
}

// Returns how long the relay keeps a packet that finds no partner.
fn lone_wait(timer: SlackTimer, options: Str) -> Duration {
  var waited = forever
  scenarios.run(() => with Timer = timer { main.main() }, autostart: false, () => {
    var scene = Scene.new()
    _ = scene.relay(options)
    offered = scene.now()
    scene.offer(sample(1, 2), u16.max_value())
    expect scene.next_frame(2m) is not none
    waited = scene.now() - offered
  })

  waited
}

test "a long wait for a partner ends just before its limit" {
  limit = each(30s, 50s)
  expect limit - 100ms <= lone_wait(SlackTimer {}, "--max-wait {limit} --report-every 1h") <= limit
}

type LimitSeconds = Int where 0 <= it <= 59
type Millis = Int where 0 <= it <= 1000

test "any wait that's allowed ends within the margin before its limit" (
  seconds: LimitSeconds,
  millis: Millis,
  is_nice: Bool,
) {
  limit = seconds * 1s + millis * 1ms
  timer = SlackTimer { divisor: if is_nice { 200 } else { 1000 } }
  expect limit - 5ms <= lone_wait(timer, "--max-wait {limit} --report-every 1h") <= limit
}

// A valley of real commands, whose frames all cross an air that the test can watch and cut.
import net
import tasks
import server/scenarios { HostProcess, start_command }
import ./main
import ./wire { Broadcast, Frame }

// The relay is station 0, and village N is station N. Each listens on port 7000 + N.
const village_count = 10

pub data Transmission { start: Duration, broadcast: Broadcast }
pub data Identification { start: Duration, call_sign: Text }

// Villages hear only the relay. Times count from the start of the scene.
pub type Scene {
  socket: net.Socket,
  started: MonotonicTime,
  pub unheard: List<Int> = [],  // The relay hears nothing from these villages.
  pub deaf: List<Int> = [],     // These hear nothing.
  pub readonly sent: List<Transmission> = [],
  pub readonly call_signs: List<Identification> = [],
  pub readonly from_villages: List<Frame> = [],
}

pub fn in_scene(play: fn(edit Scene)) {
  scenarios.run(main.main, autostart: false, () => {
    var scene = Scene { socket: net.listen_udp("127.0.0.1", 7100), started: Clock.monotonic() }
    play(edit scene)
  })
}

pub fn Scene.now(self) -> Duration { Clock.monotonic() - @started }

pub fn Scene.run_until(edit self, time: Duration) {
  loop {
    var bytes = List<u8>()
    :ok(_, _) = tasks.cancel_when(
      () => Udp.receive(@socket, edit bytes, wire.max_frame_bytes),
      () => { _ = Timer.sleep(time - @now()) },
    ) else return

    frame = wire.decode(bytes) else panic("stations only send frames")
    if frame is :broadcast(broadcast) { @sent.push(Transmission { start: @now(), broadcast }) }
    if frame is :call_sign(call_sign) {
      @call_signs.push(Identification { start: @now(), call_sign })
    }

    if frame.sender() is some(station) {
      @from_villages.push(frame)
      if not @unheard.has(station.village) { @carry(bytes, 0) }
    } else {
      for village in 1..=village_count {
        if not @deaf.has(village) { @carry(bytes, village) }
      }
    }
  }
}

pub fn Scene.carry(self, bytes: [u8], station: Int) {
  _ = Udp.send(@socket, "127.0.0.1", net.Port(7000 + station), bytes)
}

pub fn Scene.run_for(edit self, time: Duration) { @run_until(@now() + time) }

fn Scene.start(edit self, command: Str, station: Int) -> HostProcess {
  process = start_command("{command} --listen 127.0.0.1:{7000 + station} --in-range 127.0.0.1:7100")
  @run_for(10ms)
  process
}

pub fn Scene.relay(edit self, options: Str = "--hold 1h --state ridge") -> HostProcess {
  @start("relay {options}", 0)
}

pub fn Scene.village(edit self, id: Int, options: Str = "") -> HostProcess {
  @start("village --id {id} {options}", id)
}

// Returns the second in which each frame with packets started.
pub fn Scene.broadcast_seconds(self) -> List<Int> {
  @sent.filter(sent => not sent.broadcast.mix.labels.is_empty()).map(sent => sent.start.seconds())
}

// Returns the village that each frame with packets was first for.
pub fn Scene.destinations(self) -> List<Int> {
  @sent.filter_map(sent => sent.broadcast.mix.labels.first().map(label => Int(label.id.to)))
}

pub fn kill(process: HostProcess) {
  process.signal(:kill)
  expect process.wait_for_exit(1s) is not none
}

// Returns the exit code.
pub fn stop(process: HostProcess) -> Int? {
  process.signal(:term)
  process.wait_for_exit(1s)
}

pub fn last_totals(relay: HostProcess) -> Text {
  relay.stdout().lines().last_where(line => line.starts_with("saved=")) else ""
}

// Returns what the relay has printed, apart from its totals.
pub fn events(relay: HostProcess) -> List<Text> {
  relay.stdout().lines().filter(line => not line.starts_with("saved=")).map(line => "{line}")
}

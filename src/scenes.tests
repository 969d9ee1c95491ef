// Runs the real commands on a simulated network and clock. Their frames cross an air that the test
// can watch, cut and add to.
import net
import tasks
import server/scenarios { HostProcess, start_command }
import ./main
import ./packet { Packet, PacketId }
import ./samples { ack_of }
import ./wire { Broadcast, Frame, Offer }

// The relay is station 0, and village N is station N. Each listens on this port plus its number.
const first_port = 7000
const air_port = 7100

// A frame of the relay's. Its length is at the default bit rate.
pub data Transmission { start: Duration, length: Duration, frame: Frame }

pub fn Transmission.broadcast(self) -> read Broadcast? {
  if @frame is :broadcast(broadcast) { broadcast } else { none }
}

// Returns the packets that it carries.
pub fn Transmission.ids(self) -> List<PacketId> {
  broadcast = @broadcast() else return []
  broadcast.mix.labels.map(label => label.id)
}

// Times count from the start of the scene.
pub type Scene {
  socket: net.Socket,
  started: MonotonicTime,
  villages: List<Int> = [],     // all that have been started
  pub unheard: List<Int> = [],  // The relay hears nothing from these villages.
  pub deaf: List<Int> = [],     // These hear nothing.
  pub readonly sent: List<Transmission> = [],
  pub readonly from_villages: List<Frame> = [],

  // The scene acknowledges each of these packets itself, from that broadcast of it on.
  pub answers_on: Map<PacketId, Int> = Map(),
}

pub fn Scene.new() -> Scene {
  Scene { socket: net.listen_udp("127.0.0.1", air_port), started: Clock.monotonic() }
}

pub fn in_scene(play: fn(edit Scene)) {
  scenarios.run(main.main, autostart: false, () => {
    var scene = Scene.new()
    play(edit scene)
  })
}

pub fn Scene.now(self) -> Duration { Clock.monotonic() - @started }

// Carries the next frame that any station sends by this time, and returns it.
pub fn Scene.next_frame(edit self, by_time: Duration) -> Frame? {
  var bytes = List<u8>()
  :ok(_, sender) = tasks.cancel_when(
    () => Udp.receive(@socket, edit bytes, wire.max_frame_bytes),
    () => { _ = Timer.sleep(by_time - @now()) },
  ) else return none

  frame = wire.decode(bytes) else panic("stations only send frames")
  station = (sender.endpoint()?.port else panic("stations have addresses")) - first_port
  if station == 0 {
    @carry_from_relay(frame, bytes)
  } else {
    @from_villages.push(frame)
    if not @unheard.has(station) { @carry(bytes, 0) }
  }

  frame
}

fn Scene.carry_from_relay(edit self, frame: Frame, bytes: [u8]) {
  if frame is not :broadcast(_) | :call_sign(_) { panic("a relay sends no other frames") }
  sent = Transmission {
    start: @now(),
    length: (bytes.size * 8_000_000).ceil_div(9600) * 1us,
    frame,
  }

  @sent.push(sent)
  for village in @villages {
    if not @deaf.has(village) { @carry(bytes, village) }
  }

  for id in sent.ids() {
    if @has_answered(id) { @tell_relay(ack_of(id)) }
  }
}

pub fn Scene.run_until(edit self, time: Duration) {
  while @next_frame(time) is not none {}
}

pub fn Scene.run_for(edit self, time: Duration) { @run_until(@now() + time) }

// Runs on, and returns the frames that any station sent meanwhile.
pub fn Scene.listen(edit self, time: Duration) -> List<Frame> {
  end = @now() + time
  var frames = List<Frame>()
  while @next_frame(end) is some(frame) { frames.push(frame) }
  frames
}

pub fn Scene.carry(self, bytes: [u8], station: Int) {
  _ = Udp.send(@socket, "127.0.0.1", net.Port(first_port + station), bytes)
}

pub fn Scene.tell_relay(self, frame: Frame) { @carry(wire.encode(frame), 0) }

pub fn Scene.tell_village(self, id: Int, frame: Frame) { @carry(wire.encode(frame), id) }

pub fn Scene.offer(self, packet: Packet, max_wait_ms: u16 = 0) {
  @tell_relay(:offer(Offer { packet, max_wait_ms }))
}

fn addresses(station: Int) -> Text {
  "--listen 127.0.0.1:{first_port + station} --in-range 127.0.0.1:{air_port}"
}

pub fn relay_line(options: Str, station: Int = 0) -> Text { "relay {options} {addresses(station)}" }

// Starts a relay, and runs on while it comes up.
pub fn Scene.relay(
  edit self,
  options: Str = "--hold 1h --state ridge",
  warm_up: Duration = 10ms,
) -> HostProcess {
  relay = start_command(relay_line(options))
  @run_for(warm_up)
  relay
}

// Its neighbors hear it directly, and not across the scene's air.
pub fn Scene.village(edit self, id: Int, options: Str = "", neighbors: [Int] = []) -> HostProcess {
  @villages.push_unique(id)
  in_range = neighbors.map(other => " --in-range 127.0.0.1:{first_port + other}").join("")
  village = start_command("village --id {id} {options} {addresses(id)}{in_range}")
  @run_for(10ms)
  village
}

pub fn Scene.broadcasts(self) -> List<Transmission> {
  @sent.filter(sent => sent.frame is :broadcast(_))
}

pub fn Scene.call_signs(self) -> List<Transmission> {
  @sent.filter(sent => sent.frame is :call_sign(_))
}

// Returns the second in which each frame with packets started.
pub fn Scene.broadcast_seconds(self) -> List<Int> {
  @sent.filter(sent => not sent.ids().is_empty()).map(sent => sent.start.seconds())
}

// Returns the village that each frame with packets was first for.
pub fn Scene.destinations(self) -> List<Int> {
  @sent.filter_map(sent => sent.ids().first().map(id => Int(id.to)))
}

pub fn Scene.broadcasts_of(self, id: PacketId) -> Int { @sent.count(sent => sent.ids().has(id)) }

pub fn Scene.has_answered(self, id: PacketId) -> Bool {
  @answers_on.get(id) is some(count) and @broadcasts_of(id) >= count
}

// Returns the packets that have had a receipt.
pub fn Scene.receipts(self) -> List<PacketId> {
  @sent.flat_map(sent => if sent.frame is :broadcast(broadcast) { broadcast.receipts } else { [] })
}

pub fn kill(process: HostProcess) {
  process.signal(:kill)
  expect process.wait_for_exit(1s) is not none
}

// Returns the exit code.
pub fn stop(process: HostProcess) -> Int? {
  process.signal(:term)
  process.wait_for_exit(1s)
}

// Stops a process that has to exit with 0, and returns all that it printed.
pub fn final_output(process: HostProcess) -> Text {
  expect stop(process) == 0
  process.stdout()
}

pub fn last_totals(relay: HostProcess) -> Text {
  relay.stdout().lines().last_where(line => line.starts_with("saved=")) else ""
}

// Returns what the relay has printed, apart from its totals.
pub fn events(relay: HostProcess) -> List<Text> {
  relay.stdout().lines().filter(line => not line.starts_with("saved=")).map(line => "{line}")
}

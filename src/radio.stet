// The air, as UDP: a transmission is the same datagram sent to every address in range.
import addr
import error
import net
import settings
import tasks
import ./inventory { Heard }
import ./wire { Frame }

// This is more datagrams than the socket can hold.
const max_waiting = 4096

fn is_numeric(host: Str) -> Bool { addr.parse(host) is not none }

// Both commands have options of these types.
pub type Addresses = List<settings.Peer>
  where it.size > 0, "is needed at least once",
    it.all(peer => is_numeric(peer.host)), "has to be a numeric address, and not a name"

pub type Interval = Duration where it > 0s, "has to be more than 0s"

pub type Radio { socket: net.Socket, in_range: Addresses }

pub fn Radio.open(address: net.Address, take in_range: Addresses) -> Radio {
  Radio { socket: net.listen_udp(address.host, address.port), in_range }
}

// A frame that can't be sent is as good as lost on the air, and the same retries make up for it.
pub fn Radio.send(self, frame: Frame) {
  // No frame has to wait for a name to be looked up.
  claim before Udp.send(_, host, _, _) { is_numeric(host) }

  bytes = wire.encode(frame)
  for peer in @in_range {
    match Udp.send(@socket, peer.host, peer.port, bytes) {
      :sent | :canceled => {}
      :refused | :timed_out | :malformed => Log.line("couldn't send to {peer.host}:{peer.port}")
      :closed => fail error.other("the socket has closed")
    }
  }
}

// Linux lets a sleep overrun by up to half a percent. So a long one stops short, and a shorter one
// follows.
fn sleep_until(deadline: MonotonicTime) {
  loop {
    left = deadline - Clock.monotonic()
    is_last = left <= 100ms
    if Timer.sleep(if is_last { left } else { left - left / 100 }) is not :woke or is_last {
      return
    }
  }
}

// Returns none at the deadline, after a cancel, or if what arrived isn't a frame.
pub fn Radio.receive(self, deadline: MonotonicTime) -> Frame? {
  var bytes = List<u8>()

  // A task's own deadline may be a millisecond late, which adds up over frames sent back to back.
  outcome = tasks.cancel_when(
    () => Udp.receive(@socket, edit bytes, wire.max_frame_bytes),
    () => sleep_until(deadline),
  )

  match outcome {
    :ok(_, _) => wire.decode(bytes)
    :refused | :timed_out | :canceled => none
    :closed | :malformed => fail error.other("the socket has failed")
  }
}

// Returns the frames that have arrived, without waiting. A flood can't keep it reading.
pub fn Radio.receive_all(self) -> List<Heard> {
  claim if succeeds {
    every heard in result { Clock.monotonic returned heard.time }
  }

  var frames = List<Heard>()
  for _ in 0..max_waiting {
    var bytes = List<u8>()
    match Udp.receive_now(@socket, edit bytes, wire.max_frame_bytes) {
      :ok(_, _) => if wire.decode(bytes) is some(frame) {
        frames.push(Heard { frame, time: Clock.monotonic() })
      }
      :refused => {}
      :empty => break
      :closed => fail error.other("the socket has failed")
    }
  }

  frames
}

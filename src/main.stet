import cli
import io
import sockets
import ./relay_command

// Saves a relay's airtime by combining packets for different villages into one broadcast.
type Command =
  | relay(relay_command.Options)  // forward packets among the villages

Command is cli.Cli

const shutdown_grace = 5s

fn run(command: Command) {
  match command {
    :relay(options) => relay_command.run(options)
  }
}

fn main() -> u8 {
  command = cli.read<Command>("mixer") catch e { return cli.report(e) }
  _ = sockets.until_signal([:int, :term, :hup], shutdown_grace, () => run(command)) catch e {
    return io.report(1, "mixer: {e}")
  }

  0
}

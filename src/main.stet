import cli
import io
import serving
import sockets
import ./relay_command
import ./village_command

// Saves a relay's airtime by combining packets for different villages into one broadcast.
type Command =
  | relay(relay_command.Options)      // forward packets among the villages
  | village(village_command.Options)  // send the lines of standard input, and print what arrives

Command is cli.Cli

// This has to outlast the relay's last print, which gets 5 s, and 2 s more if it has begun.
const shutdown_grace = 10s

fn run(command: Command) -> u8 {
  match command {
    :relay(options) => {
      relay_command.run(options)
      0
    }
    :village(options) => village_command.run(options)
  }
}

fn main() -> u8 {
  command = cli.read<Command>("mixer") catch e { return cli.report(e) }

  // From here on, a log that isn't being read loses lines, and doesn't hold up the radio.
  _serving = serving.begin()
  (exit_code, _) = sockets.until_signal([:int, :term, :hup], shutdown_grace, () => {
    run(command) catch e { io.report(1, "mixer: {e}") }
  })

  exit_code
}

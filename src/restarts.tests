// Runs the real main as a relay with --state, and restarts it.
import server/scenarios { HostProcess, read_file, run_command, start_command, wait, write_file }
import ./main

with scenarios

fn in_valley(scene: fn()) { scenarios.run(main.main, autostart: false, scene) }

fn relay_line(options: Str, port: Int = 7000) -> Text {
  "relay --listen 127.0.0.1:{port} --in-range 127.0.0.1:7100 --state ridge/state {options}"
}

test "a second relay can't have the folder until the first has gone" {
  in_valley(() => {
    first = start_command(relay_line(""))
    wait(100ms)
    second = run_command(relay_line("", port: 7050))
    expect second.exit_code == 1 and second.stderr.contains("another relay is using")
    expect first.exit_code() is none

    first.signal(:kill)
    expect start_command(relay_line("", port: 7050)).wait_for_exit(1s) is none
  })
}

test "a plain file in place of the folder is refused, and left as it was" {
  in_valley(() => {
    write_file("ridge/state", "a list of stores")
    result = run_command(relay_line(""))
    expect result.exit_code == 1 and result.stderr.contains("ridge/state")
    expect read_file("ridge/state") == "a list of stores"
  })
}

# Two Way Relay Mixer

A relay forwards packets among villages that can't reach one another. When each village already
holds the packets meant for the others, having sent or overheard them, the relay combines them by
exclusive-or into one broadcast. It waits briefly for such partners, retries what isn't acknowledged
in new combinations, keeps to an airtime allowance, and reports how many transmissions it saved.

## Running it
Build it with `stet release -o out/mixer`. `mixer relay` runs on the ridge and `mixer village` in
each village, until they get Ctrl-C or SIGTERM. The radio is UDP: each frame goes to every
`--in-range` address, which may be a modem's bridge or another station. Use numeric addresses, since
a name is looked up for every frame. This runs a valley on one machine:

```sh
out/mixer relay --listen 127.0.0.1:7000 --in-range 127.0.0.1:7001 --in-range 127.0.0.1:7002 &
relay=$!
(sleep 1; echo '2 Is the pass open?') |
  out/mixer village --id 1 --listen 127.0.0.1:7001 --in-range 127.0.0.1:7000 &
first=$!
(sleep 1; echo '1 Send rice') |
  out/mixer village --id 2 --listen 127.0.0.1:7002 --in-range 127.0.0.1:7000 &
sleep 2; kill $relay $first $!
```

Village 1 prints `2 Send rice`, village 2 prints `1 Is the pass open?`, and the relay prints:

    saved=1 carried=2 broadcasts=1 receipt_frames=0 airtime=40ms taken=2 delivered=2 given_up=0 queued=0

- **A village** reads lines of `TO TEXT`, and prints `FROM TEXT`. Villages are numbered 0 to 255, and
  a packet has up to 1,024 bytes. `\xNN` stands for any byte, and `\\` for a backslash. `2/50 TEXT`
  waits at most 50 ms for a partner. To let a neighbor overhear, add it as another `--in-range`.
- **The relay** by default waits 500 ms for a partner (`--max-wait`), and transmits for at most 6 s in
  any minute at 9,600 bits a second (`--airtime`, `--period`, `--bit-rate`). `mixer relay --help` has
  the rest. It prints its totals every minute and when it stops.
- **A packet that has waited for a partner** starts by its limit, even if it has to leave early and
  alone. One that has only waited for the radio or for airtime may be late.
- **In the totals,** `saved` is `carried` less `broadcasts`, with retries counted in both.
  `receipt_frames` carried no packet, and only told a sender to stop repeating one.

src/wire.stet describes the frames, and NOTES.md has the open questions and the finer rules.

## What's proved
- Packets are combined only if the relay's records say that each receiver holds all the others, and
  a record runs out before the village's promise to keep that packet does. That the records match
  what villages really hold is only tested.
- Each broadcast is a mix of queued packets, and whoever holds the others gets back the original
  bytes and length. That a frame survives being written and read is only tested.
- A packet is queued with a deadline within both the relay's limit and its own. Once a deadline has
  passed, the relay's rules send packets whenever the airtime lets them, and never ask to sleep past
  that time. The earliest deadline goes first, unless the relay's schedule says that this would make
  a packet that has waited late. That a deadline stays as it was set until the packet is sent, and
  that the program wakes when asked, are only tested.
- If the relay is silent when it could transmit, every packet in its schedule is marked as having
  waited. A frame ends by the limit of each marked packet that it leaves behind, unless it carries
  only the most urgent of them. That the schedule matches the queues, that there's time for all the
  marked packets in turn, and that the allowance lasts for them, are only tested.
- Each frame that the relay's rules return is charged for all its bytes, and no period, wherever it
  starts, is charged more than the allowance in one run of the relay. The rules also check on every
  call that the radio is free.
- A running village delivers only its own packets and none of them twice, and acknowledges only those
  that it has delivered. That they're printed before they're acknowledged is only tested.
- Each broadcast adds one to `saved` for every packet after its first.
- No datagram can crash the code that reads frames.

## What's only tested
That a packet that has waited for a partner starts by its limit, that every packet is delivered or
reported as given up, that a retry never repeats a combination, and that partners are found at all.
src/valley.tests judges these and the rules above on a radio that loses frames, src/schedule.tests
compares the schedule with a slow model, src/main.tests runs the commands together, with restarts,
and test/run.sh sends 6,000 of the largest packets through real sockets.

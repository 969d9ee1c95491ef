# Reviews

## 2027-01-09, second review, of f300f3f
This looked where the review below didn't, on the release build and real sockets. It found two bugs,
both with `--state`, and worst on a slow disk. The disk was slowed by running the relay under this,
here for 20 ms a sync, with `--wake-margin` raised by three syncs as README.md asks:

    strace -f --seccomp-bpf -o sync.log -e trace=fsync -e inject=fsync:delay_exit=20000

"A quick disk" below is the same command with a delay of 1 microsecond.

These all did as documented: 62 runs with a full disk, a failed sync, or a kill at a write, sync,
rename or send; journals torn as by a power cut; a clock moved forward or back between runs; folders
to and from 024e06e and 83f829c; 16 villages that overhear, with mixes of up to 14 packets; a relay
paused for 400 s; two relays in one valley; IPv6; `nohup`; and Nepali text. The cuts and the clock
were imitated by editing the journal. A real power cut and a suspended machine weren't tried.

### Bug 1: a busy relay retries and gives up packets that were acknowledged at once
- **Input.** Run `mixer relay --state DIR --bit-rate 57600 --wake-margin 65ms`, with syncs of 20 ms.
  Villages 1 to 10 have `--track` and hear only the relay, and the air loses nothing. Give each 50
  short lines at once for the next village, as `2 line 0` to `2 line 49`, with 10 writing to 1.
- **Right answer.** About 500 broadcasts, and every line reported as delivered, since each broadcast
  is acknowledged at once. NOTES.md's rule 5 has a packet retried until it's acknowledged. README.md
  has a slow disk make packets late, and an arrived packet given up only "if its acknowledgments
  were lost". On a quick disk it took 500 broadcasts and 3 s, and every village exited with 0.
- **What it did.** All 500 lines were printed, but the totals had `broadcasts=2546 delivered=303
  given_up=197`, after 122 s and four times the airtime. Senders logged `was given up` for 197 lines
  that had arrived, and all ten exited with 1. A second run gave up 199. The relay logged no warning.
- **Other sizes.** The relay's own socket overflowed in those runs, but it doesn't have to. With no
  datagram dropped anywhere, five villages with 100 lines each had 50 given up, and three with 167
  each took 1,288 broadcasts. At the default bit rate with syncs of 50 ms, the ten took 597.
- **With `--hold 1h`,** it also printed `village 2 is away` of a village that was answering.
- **It shows without a slowed disk too.** With `--bit-rate 1000000 --hold 1h`, holding and then
  delivering 1,000 lines for one village took 1,122 broadcasts in a valley of two, and about 1,840
  if 18 more villages merely listened. None was given up.

### Bug 2: while holds run out one after another, the relay neither sends nor hears
- **Input.** Run `mixer relay --state DIR --hold 20s --wake-margin 100ms --airtime 1m`. Send village
  3, which is off, one line, and wait for `village 3 is away`. From 0 s, village 1 sends it 300
  lines, 20 ms apart. At 7 s, restart the relay with syncs of 30 ms. At 19.8 s village 2 sends
  `1 urgent`, and at 21 s village 3 is switched on.
- **Right answer.** `urgent` goes within 500 ms, by SPEC.md and NOTES.md's rules 3 and 8, since the
  radio is free and the margin covers three syncs. Village 3 is back at its hello, and gets the 250
  packets that are still held, since "any frame from a village brings it back". On a quick disk it
  did both.
- **What it did.** `urgent` went after 4.4 to 6.3 s, in four runs. The relay went on giving up
  village 3's packets for 5 s after its hello, and printed `village 3 is back` at 26.1 s, once the
  last was gone. **Village 3 got none of the 250.**
- **It needs no restart.** With syncs of 30 ms throughout and `--hold 30s --wake-margin 100ms
  --airtime 30s`, five villages took turns to send an absent one 80 lines of 1,000 bytes, 20 ms
  apart. A packet offered at 29.8 s went after 1.15 to 1.19 s, and after 0.4 s on a quick disk.

### For the owner to decide
README.md or NOTES.md allows each of these, but they could hurt a user.

1. **Steady traffic keeps a backlog waiting without end.** With the default radio and `--hold 1m`,
   village 1 sent `3 medicine` while village 3 was off, and then 100 lines of 1,000 bytes to village
   2. Seven minutes after `village 3 is back`, 42 of the later lines had arrived, and `medicine` was
   neither sent nor given up. Its sender still had it as held. A backlog is meant to give way, but
   then rule 13 only holds if the other traffic lets up.
2. **A clock that's set forward between runs gives up the held packets.** Two hours did so for all
   of them under `--hold 1h`, and renewed an allowance that had just been spent.
3. **Going back to a version from before `--hold` loses the saved packets,** even if `--hold` was
   never used. It calls the folder damaged, and starts with none.
4. **An `--in-range` address that can never work is accepted.** With an IPv4 `--listen` and an IPv6
   `--in-range`, the relay logged `couldn't send` eight times, counted eight broadcasts, and gave the
   packet up. The relay and the untracked sender both exited with 0.

## 2027-01-09, of 02760cc
Tried on the built program, over real sockets: the edges of the options and the call sign; odd lines,
escapes and frames; closed, full and endless input and output; a village piped into itself; a journal
that was cut, flipped, replaced, removed or linked; long waits; and up to 109,568 held packets. Five
villages also exchanged 5,829 tracked packets over air that lost, delayed and repeated frames, while
they came and went and the relay was stopped or killed 69 times. Each packet arrived once and exact,
no mix was repeated, and the allowance held. A clock that jumps, a slow disk, power cuts and older
versions weren't tried.

### Bug: a long wait for a partner ends after its limit, on an idle machine
It's small, and wasn't seen with a `--max-wait` of 5s or less. The default is 500ms.

- **Input.** On an idle Linux machine, run `mixer relay --max-wait 30s` with the other options at
  their defaults. Give village 1 the line `2 hello`, and send nothing else. Time the air from the
  village's first offer to the relay's broadcast.
- **Right answer.** At most 30 s. SPEC.md says that "waiting for a partner never holds a packet
  beyond its limit". NOTES.md's rule 3 excuses a late wake, but README.md only asked for a larger
  `--wake-margin` on a slow or busy machine, and this one was neither.
- **What it did.** It broadcast after 30.007 s, and 30.010 s in a second run. It's later if the
  relay hears nothing meanwhile, as when the village has `--resend-after 5m`:

  | `--max-wait` | 500ms | 5s | 10s | 20s | 30s | 50s | 1m, with `--report-every 1h` |
  |-|-|-|-|-|-|-|-|
  | Late by | no | no | up to 4 ms | 6 to 14 ms | 23 ms | 43 ms | up to 54 ms |

  It's the same with `--state`, and nothing is logged. With `--wake-margin 100ms`, the 30 s wait
  was on time.

### For the owner to decide
README.md or NOTES.md allows each of these, but they could hurt a user.

1. **A night off loses the held packets.** Time spent off counts toward `--hold`. With `--hold 2s`
   and 2 s off, the relay gave up on a packet as it started, just before it heard that the village
   was back. README.md suggests `--hold 1h`, and a solar relay may be off for much longer.
2. **One damaged byte loses every saved packet.** A bit flipped in the journal's last record, or one
   byte cut from its end, lost all 20 held packets, whose senders had been told to stop repeating.
   The log doesn't say which they were, and the file is overwritten with no copy kept. So is any
   unrelated file named `journal` in the `--state` folder.
3. **A village that shows up briefly uses up a packet's attempts.** After two hellos from a village
   that then heard nothing, its packet was given up, with nearly all of `--hold 1h` left.
4. **The call sign can be well over a period late.** With `--identify-every 1s --airtime 1160ms
   --period 2s` and packets queued, it went every 4.1 s. Nothing warns that the options can't be met.
5. **Call signs can keep packets off the air across restarts.** With `--state --airtime 1160ms
   --period 2s`, six runs of 1.5 s sent five call signs, and never the packet that each was offered.
6. **Very full queues make other packets late.** With 51,200 packets held, one that waited 500 ms
   for a partner was up to 2.5 ms late, and with 109,568, up to 9 ms. On the fastest radio, filling
   10 queues took 5 s, and filling 100 took over 5 minutes.
7. **Any station can acknowledge for another.** One forged frame made the relay drop a packet, and
   tell its sender that it was delivered.
8. **A restart can lose or repeat a packet without warning.** Without `--state`, a packet that had
   been broadcast once was never sent again, and its sender exited with 0. A restarted village
   printed a packet again when it heard the retry.

### What README.md called proved
In a scratch copy with all five of these slips, `stet prove` still proved all 340 claims. The
committed code has none of them. README.md now says that these parts are only tested.

- A saved packet comes back an hour late, with one attempt and no record of its old partners.
- A hello doesn't bring a village back.
- A backlog isn't due until an hour after its village is back.
- A village with `--track` exits with 0 though a line was given up.
- A save appends none of the ledger's changes.

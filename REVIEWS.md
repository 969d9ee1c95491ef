# Reviews

## 2027-01-09, of 02760cc
Tried on the built program, over real sockets: the edges of the options and the call sign; odd lines,
escapes and frames; closed, full and endless input and output; a village piped into itself; a journal
that was cut, flipped, replaced, removed or linked; long waits; and up to 109,568 held packets. Five
villages also exchanged 5,829 tracked packets over air that lost, delayed and repeated frames, while
they came and went and the relay was stopped or killed 69 times. Each packet arrived once and exact,
no mix was repeated, and the allowance held. A clock that jumps, a slow disk, power cuts and older
versions weren't tried.

### Bug: a long wait for a partner ends after its limit, on an idle machine
It's small, and wasn't seen with a `--max-wait` of 5s or less. The default is 500ms.

- **Input.** On an idle Linux machine, run `mixer relay --max-wait 30s` with the other options at
  their defaults. Give village 1 the line `2 hello`, and send nothing else. Time the air from the
  village's first offer to the relay's broadcast.
- **Right answer.** At most 30 s. SPEC.md says that "waiting for a partner never holds a packet
  beyond its limit". NOTES.md's rule 3 excuses a late wake, but README.md only asked for a larger
  `--wake-margin` on a slow or busy machine, and this one was neither.
- **What it did.** It broadcast after 30.007 s, and 30.010 s in a second run. It's later if the
  relay hears nothing meanwhile, as when the village has `--resend-after 5m`:

  | `--max-wait` | 500ms | 5s | 10s | 20s | 30s | 50s | 1m, with `--report-every 1h` |
  |-|-|-|-|-|-|-|-|
  | Late by | no | no | up to 4 ms | 6 to 14 ms | 23 ms | 43 ms | up to 54 ms |

  It's the same with `--state`, and nothing is logged. With `--wake-margin 100ms`, the 30 s wait
  was on time.

### For the owner to decide
README.md or NOTES.md allows each of these, but they could hurt a user.

1. **A night off loses the held packets.** Time spent off counts toward `--hold`. With `--hold 2s`
   and 2 s off, the relay gave up on a packet as it started, just before it heard that the village
   was back. README.md suggests `--hold 1h`, and a solar relay may be off for much longer.
2. **One damaged byte loses every saved packet.** A bit flipped in the journal's last record, or one
   byte cut from its end, lost all 20 held packets, whose senders had been told to stop repeating.
   The log doesn't say which they were, and the file is overwritten with no copy kept. So is any
   unrelated file named `journal` in the `--state` folder.
3. **A village that shows up briefly uses up a packet's attempts.** After two hellos from a village
   that then heard nothing, its packet was given up, with nearly all of `--hold 1h` left.
4. **The call sign can be well over a period late.** With `--identify-every 1s --airtime 1160ms
   --period 2s` and packets queued, it went every 4.1 s. Nothing warns that the options can't be met.
5. **Call signs can keep packets off the air across restarts.** With `--state --airtime 1160ms
   --period 2s`, six runs of 1.5 s sent five call signs, and never the packet that each was offered.
6. **Very full queues make other packets late.** With 51,200 packets held, one that waited 500 ms
   for a partner was up to 2.5 ms late, and with 109,568, up to 9 ms. On the fastest radio, filling
   10 queues took 5 s, and filling 100 took over 5 minutes.
7. **Any station can acknowledge for another.** One forged frame made the relay drop a packet, and
   tell its sender that it was delivered.
8. **A restart can lose or repeat a packet without warning.** Without `--state`, a packet that had
   been broadcast once was never sent again, and its sender exited with 0. A restarted village
   printed a packet again when it heard the retry.

### What README.md called proved
In a scratch copy with all five of these slips, `stet prove` still proved all 340 claims. The
committed code has none of them. README.md now says that these parts are only tested.

- A saved packet comes back an hour late, with one attempt and no record of its old partners.
- A hello doesn't bring a village back.
- A backlog isn't due until an hour after its village is back.
- A village with `--track` exits with 0 though a line was given up.
- A save appends none of the ledger's changes.

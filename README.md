# Two Way Relay Mixer

This program runs a radio relay that forwards packets among villages that can't reach one another,
and it saves the relay's airtime. When each village already has the packets that are meant for the
others, because it sent or overheard them, the relay combines them by exclusive-or into one
broadcast, and each village decodes its own.

The relay waits briefly for such partners, retries what isn't acknowledged in new combinations,
keeps to an allowance of airtime, and reports how many transmissions it saved. It can also hold
packets for a village that's away, tell their senders how they end, and send its call sign.

## Running it
Build the program with `stet release -o out/mixer`. Then run `mixer relay` on the ridge and
`mixer village` in each village. They run until they get Ctrl-C, SIGTERM or SIGHUP.

UDP stands for the radio. A station sends each frame to every `--in-range` address, which may be a
modem's bridge or another station. The address has to be numeric, since looking up a name could make
a packet late. This example runs a relay and two villages on one machine:

```sh
out/mixer relay --listen 127.0.0.1:7000 --in-range 127.0.0.1:7001 --in-range 127.0.0.1:7002 &
relay=$!
(sleep 1; echo '2 Is the pass open?') |
  out/mixer village --id 1 --listen 127.0.0.1:7001 --in-range 127.0.0.1:7000 &
first=$!
(sleep 1; echo '1 Send rice') |
  out/mixer village --id 2 --listen 127.0.0.1:7002 --in-range 127.0.0.1:7000 &
sleep 2; kill $relay $first $!
```

Village 1 prints `2 Send rice`, village 2 prints `1 Is the pass open?`, and the relay prints its
totals:

    saved=1 carried=2 broadcasts=1 receipt_frames=0 airtime=40ms taken=2 delivered=2 given_up=0 queued=0

The two packets took one broadcast, so one was saved. In general, `saved` is `carried` less
`broadcasts`, with retries counted in both. The `receipt_frames` carried no packet, and only told a
sender to stop repeating one, or gave it news. The relay prints its totals every minute and when it
stops.

**A village** reads lines of `TO TEXT`, and prints lines of `FROM TEXT`. Villages are numbered from
0 to 255, and a packet has up to 1,024 bytes. In the text, `\xNN` stands for any byte, and `\\` for
a backslash. The line `2/50 TEXT` waits at most 50 ms for a partner. To let a neighbor overhear a
village, add it as another `--in-range`.

**The relay** by default lets a packet wait 500 ms for a partner (`--max-wait`), and transmits for
at most 6 s in any minute, at 9,600 bits a second (`--airtime`, `--period` and `--bit-rate`). It
gives a packet up after 8 unanswered broadcasts (`--attempts`), and reports that. Run
`mixer relay --help` for the other options.

A packet that has waited for a partner starts by its limit, even if it has to leave early and alone.
One that has only waited for the radio or for airtime may be late. The relay allows for the system
to wake it 5 ms late each time, so raise `--wake-margin` on a slow or busy machine.

src/wire.stet describes the frames, and NOTES.md has the finer rules.

## Running a real relay
A real relay should have `--state`, so that it survives a restart, and `--hold`, so that a village
can be switched off. `--hold` needs `--state`. This relay has a call sign too:

```sh
out/mixer relay --listen 127.0.0.1:7000 --in-range 127.0.0.1:7001 \
  --state ridge --hold 24h --call-sign 9N1RA --identify-every 8m
```

### Restarts
With `--state DIR`, the relay's airtime still counts after a restart, however the last run ended.
Each packet that it had broadcast or held is kept until it's acknowledged or reported as given up,
and a village that was away still is. Any other packet is left to its sender, which repeats it.
Without `--state`, each start has a fresh allowance, and loses the packets that were waiting for an
acknowledgment.

The relay makes the folder if it's missing, and doesn't grow it with traffic that's finished. If the
folder can't be made or written, or another relay is using it, the relay says why and exits with 1.
Folders from older versions still open, but a version from before the turns of the backlog and the
call sign were saved takes a newer folder for damaged.

### Villages that are away
Without `--hold`, a village that's off for half a minute loses its packets, and the retries use up
airtime that others need. With it, the relay prints `village 2 is away` once that village has left 3
broadcasts unanswered (`--away-after`). It then holds the village's packets, and confirms them, so
that their senders can be switched off. The totals gain `held=N`, which is a part of `queued`.

At any frame from the village, the relay prints `village 2 is back`. The held packets become a
*backlog*, which it sends oldest first, taking turns with other traffic. A village says hello when
it starts, and after each minute in which it has sent nothing (`--hello-every`).

A held packet is given up once `--hold` has passed since the relay first took it, or when its
`--attempts` are used up, counting those before and after the hold.

### Tracking
A village with `--track` logs what becomes of each line on standard error, whether or not the relay
has `--hold`. No other sender is told that its packet was given up.

| It logs | When |
|-|-|
| `line 3 is held` | The destination is away. This may be skipped if the packet ends first. |
| `line 3 was delivered` | The destination has printed and acknowledged it. |
| `line 3 was given up` | The relay has stopped trying. |
| `line 3 has an unknown fate` | The relay confirmed it, and has restarted or forgotten since. It remembers an ending for an hour. |

A line gets only one of the last three. A packet that was given up may still have arrived, if its
acknowledgments were lost. When the village stops, it logs how many lines were still on their way,
and exits with 1 unless they were all delivered.

Each piece of news costs the relay 11 bytes of airtime, or 19 in a frame of its own. Upgrade every
station before any uses `--track`, since older versions drop the frames that it needs, along with
any packets in them.

### The call sign
If the relay's license says that it has to identify itself, give it `--call-sign`. A call sign has 1
to 16 characters, from `A` to `Z`, digits, `/` and `-`. Write one that begins with `-` as
`--call-sign=-A`.

The call sign is due when the relay starts, and again `--identify-every` after it last went. That's
10m by default, and at least 1s. It goes ahead of the queues, but it keeps to the allowance, takes
turns with other frames, and doesn't make a packet that has waited for a partner late. A relay
that's short of airtime may send it a `--period` late, and later if a packet has to go first, so
**set `--identify-every` well below what the license asks.**

With a call sign, the totals end with `call_signs=N`. Call signs count in `airtime`, and not in
`broadcasts` or `receipt_frames`. A village logs `the relay is 9N1RA` on standard error when it
first hears a call sign, and whenever that changes. Older versions just drop the frame.

## Limits
- **The relay's own time off counts toward `--hold`.** So a hold should outlast the relay's night as
  well as a village's absence. With `--hold 1h`, a relay that's off overnight gives up all its held
  packets as it starts.
- **One damaged byte can lose every saved packet.** The relay then says that its state was damaged,
  starts with no packets, and is silent for one `--period`. It saves to a file named `journal` in
  the `--state` folder, and overwrites any other file of that name, so give it a folder of its own.
- **A village that's heard but can't hear uses up a held packet's attempts.** Each hello brings it
  back, so the packet may be given up long before `--hold` has passed.
- **Every station in range is trusted.** Frames have a checksum but no signature, so any station can
  acknowledge for another. The relay then drops the packet, and says that it was delivered.
- **An IPv6 `--in-range` never works with an IPv4 `--listen`.** The pair is accepted, but each frame
  only logs `couldn't send`.
- **Tens of thousands of held packets can make others late,** even on an idle machine. With 51,200
  held, a packet that had waited for a partner was up to 2.5 ms late, and with 109,568, up to 9 ms.
- **If every run has airtime for only one frame, call signs can take them all.** A packet that was
  never broadcast or held isn't saved, so it isn't ready when the next run starts. It stays with its
  sender until a run lasts long enough for a second frame.
- **A village's queue at the relay takes 1,024 packets.** More stay with their sender, which reads
  no further input once it has 16 of those, even for other villages.
- **A clock that jumps forward looks like time spent off,** if it does so between the relay's last
  save and its next start. The relay may then exceed its allowance in that period, and give up on
  held packets early. On a machine that boots without the time, set the clock first.
- **An ill-timed power cut** may charge airtime and an attempt for a frame that never went, resend
  an acknowledged packet, or repeat a report. The disk has to keep what it has synced, and should
  have a journaling file system, which FAT isn't.
- **A slow disk costs time,** though the relay goes on hearing and sending, keeps to its allowance,
  and counts every acknowledgment that reached it in time.
  - It sends at most one frame for every two syncs, since it syncs before and after each. With syncs
    of 20 ms, 500 short lines at 57,600 bits a second took 22 s, where a quick disk took 3 s.
  - It also syncs after acknowledgments, and with `--hold`, when it holds a packet or hears a silent
    village, and once a minute while any is held. All that counts as a late wake, so **raise
    `--wake-margin` by the time of three syncs.** Packets then wait less for partners.
  - Frames that arrive during a save lie in the socket until it ends, and a packet's limit only
    starts then. If the socket fills up, the rest are lost, as they might be on the air. Senders
    that have to wait may repeat themselves, which can cost a receipt.
  - At each start, and now and then, it rewrites all the unacknowledged packets, which took 0.4 s
    for 100,000 full ones on a quick disk.

## What's proved
`stet prove` proves these things of one run of the relay or of a village, for any frames that it
hears. They're about the code that's given each frame and the time, and decides what to send. The
radio is *free* when its last frame has ended and the allowance has room for the largest frame. A
packet *has waited* if the relay was ever silent on a free radio between taking it and first
broadcasting or holding it.

- **Mixing.** Packets are combined only if each receiver has told the relay, in the last five
  minutes, that it has all the others. A village keeps such a packet for ten minutes. The relay
  believes only the run of a village that it last heard, and not if a newer run had appeared in the
  five minutes before that.
- **Decoding.** A village that has the rest of a mix gets its own packet, with the original bytes
  and length, provided that no frame it heard was forged. Every frame reads back as it was written,
  and no datagram can crash the code that reads frames.
- **Delivery.** A village prints only its own packets, prints none twice, and prints each before it
  acknowledges it. A sender keeps a packet to offer until it hears that the packet was broadcast,
  acknowledged or confirmed, and the relay confirms a queued packet only once it has broadcast or
  held it.
- **Tracking.** The relay says that a packet was delivered only if it has heard the destination
  acknowledge it. A sender believes that only on such news, or on the acknowledgment itself.
- **Waiting.** A packet's deadline is the earlier of the relay's limit and its own. A packet that
  has waited starts by its deadline, if the relay always acts within `--wake-margin` of when it
  asked to wake. Otherwise it's late by no more than those overruns add up to.
- **Taking turns.** The relay never leaves a free radio idle while its call sign is due, or a packet
  that isn't held. A retry counts as due once the relay has heard up to its deadline. Of the packets
  that are due, the one with the earliest deadline leads the next broadcast, and a backlog comes
  last, until four broadcasts running have passed it. Only the call sign or a packet that has waited
  may go ahead of that order.
- **Airtime.** Each frame is charged for all its bytes, and no period, wherever it starts, is
  charged more than the allowance. That includes any airtime that was read back from earlier runs.
  If that alone overfills a period, this run adds nothing to it.
- **Retries.** A packet is taken once, and stays queued until it's acknowledged or given up. It's
  given up only when its last attempt has gone unanswered or its hold has run out. No two packets
  share more than one broadcast. The relay retries, gives up and finds a village away only as of a
  time after which it has read its socket and heard all that it read.
- **Holding.** No packet is broadcast for a village that the relay has found to be away, except one
  that had waited. No packet stays held once the relay finds that its village is back.
- **The call sign.** The relay sends only its own, and never before it's due. Once it's due, at most
  one frame goes first for each packet that has waited, and one more if the call sign had the last
  turn. It doesn't go twice running while a packet that isn't held is due.
- **Saving.** With `--state`, no frame goes until it has been noted for saving and a save has
  succeeded since. A packet is noted as soon as it's held. A restarted relay queues each packet that
  it reads back, and counts on nothing that villages had.
- **Totals.** `saved` is the packets carried less the broadcasts that carried them, and every packet
  that was taken is delivered, given up or queued.

The proofs assume that the clock stays within its range of thousands of years, which is checked as
the relay runs.

## What's only tested
- **Getting through.** It's only tested that partners are found at all, and that repeats, retries
  and receipts get every packet through in the end. So is all else that spans several stations. A
  village that has restarted unnoticed may get a mix that it can't decode, and then needs a retry.
- **Restarts.** It isn't proved that the packets, the allowance and the turns survive a restart.
  What a save writes, reading it back and the time spent off are only tested.
- **Real time.** It's only tested that the relay wakes in time, that it empties its socket, and that
  a slow disk never stops it sending. So is how late the call sign can be, and that a packet that
  has waited goes ahead of the order only when it has to.
- **Villages that come and go.** Finding that a village is away or back is only tested. So are
  sending a backlog at once and oldest first, and waking when a hold runs out.
- **Tracking.** It's only tested that packets are matched to their lines, that each line gets
  exactly one ending, and that the reports other than `was delivered` are right.
- **The commands.** The options, the sockets, the log, the relay's reports, the exit codes and
  reading and writing lines of text are only tested. So is most of a village's loop.

`stet test --thorough --scripts` runs the tests. Most use a simulated valley, where frames are lost,
late and repeated, and the relay is killed, loses power and has a slow or failing disk. The scripts
in test/ send thousands of the largest packets through the built program on real sockets.

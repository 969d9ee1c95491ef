# Notes

## Rules that must always hold
1. Packets are combined only when each receiver is known to have all the others in the mix.
2. Decoding gives back the original bytes and length exactly.
3. A packet that has waited for a partner starts by its limit, however long that is and whatever
   arrives later, as long as the system wakes the relay within `--wake-margin` each time, counting
   any time spent saving. It has waited if, between taking it and first broadcasting it, the relay
   ever chose to be silent when the radio was free and the allowance let it transmit.
4. The relay never uses more than its allowance of airtime, in any period. With `--state`, that's so
   however often it restarts.
5. Every packet that the relay takes, held or not, is in the end acknowledged or reported as given
   up, however busy the relay is. With `--state`, that's so however often it restarts.
6. A retry never repeats a combination: no two packets share more than one broadcast.
7. A running village prints each packet once, however often it hears it.
8. The reported saving is the number of packets carried, less the broadcasts that carried them.
9. The relay is never silent while it may transmit and a packet that isn't held is past its limit.
10. A sender is told that a line was delivered only if its destination has printed it.
11. No packet is broadcast for a village that's away, except one that had already waited for a
    partner.
12. A relay that has a call sign keeps sending it for as long as it runs, and never before it's due.
13. However slow its disk, the relay goes on both hearing and sending, and an acknowledgment that
    reached it in time counts.

## Other rules
These are the ones that neither SPEC.md nor README.md gives.

### Waiting and mixing
- A packet's wait is counted from when the relay reads it from its socket and takes it. A retry
  doesn't wait again, and one with no new partner goes alone, however often it has before.
- The oldest new packet in a queue leaves as soon as it has a partner, without waiting for a third.
  A mix has at most 16 packets, each for a different village. Packets may arrive out of order.
- The relay waits only while all its new packets could still go alone, in order of their limits, and
  each start in time. Otherwise the first of them leaves early, with any partners that it has.
- The relay plans to start each packet `--wake-margin` early, and for its frame to take that much
  longer, on the radio and from the allowance. Only its real length is charged. So no more than
  limit / margin packets wait at once, and a packet whose limit is within the margin doesn't wait.
- If any frame would make a packet that has waited late, even the call sign or a backlog's packet in
  its turn, the one with the earliest limit among those that have waited goes instead. It goes alone
  if its partners would make another late, and receipts and news stay for a later frame if they
  would.
- A village's promise to keep a packet outlasts the relay's trust in it, so that its report and the
  mix have time to cross the air. A village that can't decode a mix says hello, and the packet is
  retried.
- Each run of a village is a session, and the relay orders them by when it first heard each. For 5
  minutes after a new one appears, a frame from an earlier one stops all mixes for that village
  until the new one is heard again. A late frame from a session that the relay had never heard looks
  like a restart, so it may cost an undecodable mix, and up to 5 minutes without mixes. Each session
  costs the relay about 40 bytes of memory, until it stops.

### Airtime and hearing
- The relay sends one frame at a time, and only while the allowance has room for the largest frame
  (1,383 bytes). So a short newcomer doesn't pass a packet with an earlier limit just because
  airtime is short.
- Airtime is a frame's bits over `--bit-rate`, with nothing for a modem's preamble. Only the relay
  has an allowance.
- Before the relay retries, finds a village away, gives up or stops, it hears all that's in its
  socket. So a frame that came late may count too, and a timeout that ends during a save takes
  effect after it. A flood is read 4,096 datagrams at a time, which counts as a late wake.

### Holding
- With `--hold`, a village is away once `--away-after` broadcasts have carried packets for it,
  `--ack-timeout` has passed since the last of those ended, and nothing has been heard from it since
  the first. Later broadcasts don't put that off. `--away-after` has to be at least 1 and less than
  `--attempts`, and is ignored without `--hold`.
- An away village's packets are held, whatever their limits. One that had waited for a partner goes
  first, and is then held. `--hold 0s` gives up on a village's packets as soon as it's away.
- A held packet that was never broadcast gets a receipt as soon as the radio allows. For one that
  was, the broadcast stands as its receipt. A sender that missed either gets one when it repeats.
- A backlog is due at once, even a packet whose `--ack-timeout` is still running, unless it has no
  attempts left. It isn't counted in `held`, and `--hold` doesn't run out on it. Once broadcast, a
  packet is retried like any other.
- There's one backlog for all villages, in the order that the relay took its packets. Only a
  village's oldest may join another's broadcast.
- The backlog gives way to any other packet that's due or has a partner, even one for the same
  village, until it has given way to four broadcasts running. Then its oldest packet goes, without
  its partners if they'd make a packet that has waited late. Frames with no packet leave the count
  alone. It starts afresh when a broadcast carries the oldest, even as a partner, or when the radio
  is free and there's no backlog.

### Tracking
- A tracked packet's sender is told once when it's first held, and once when it ends. The news rides
  with packets where it can, after any receipts. An acknowledgment that comes after the packet was
  given up changes nothing.
- A tracking village asks about each confirmed line every 20 s until it ends, and the relay only
  answers if it has news. A sender that overhears the acknowledgment takes that as delivery.

### The call sign
- Its interval runs from when its last frame began, and that frame carries nothing else. A bad
  `--identify-every` is refused even without `--call-sign`.
- When it's due, it goes ahead of packets, the backlog, receipts and news, and no packet waits for a
  partner. But if it was the last frame to go, and the radio hasn't been free for anything else
  since, one other frame goes first, if any is ready. With `--state`, the last frame may be an
  earlier run's, even one that was only about to go at a cut. A new run doesn't wait for a frame to
  be ready.

### Restarts
- With `--state`, each frame is saved before it goes, and then goes without regard to what arrived
  meanwhile. If the passing of time alone has changed what should go, the relay saves that instead.
- The time spent off runs from the relay's last save to its next start, by the system's clock, and
  is none if that has gone back. While a packet is held, the relay saves at least once a minute, and
  more often just after it starts, so that a clock that goes back can't hold it forever.
- A frame that was about to go at a cut is charged from the next start. Saved frames may count for
  up to a thousandth of a period too long.
- Saved airtime and attempts are judged by the new run's options. Frames that were over a period old
  are forgotten, even if the new `--period` is longer.
- A packet that's queued again is due at once unless it's held, even in a full queue, and counts as
  `taken` in that run's totals. If it has had all its attempts, it's given up at once. One that was
  saved by a version without `--hold` counts as taken at that version's last save.
- A restart keeps the backlog and its count, and the count of each village's unanswered broadcasts.
  It doesn't print `is away` again. A run without `--hold` forgets who was away, and sends their
  packets as a backlog.
- A restarted relay doesn't remember finished packets. If a sender is still repeating one, it's
  taken as new.
- State that the disk fails to read three times, a second apart, counts as damaged. The silence
  after damage outlasts another restart, and the call sign keeps it too. A folder with no journal in
  it counts as new.

### Villages
- A village repeats a packet until it hears it forwarded, acknowledged or receipted, or learns its
  fate, after `--resend-after` and then at doubling intervals of up to 8 times that. It reads no
  further input while 16 packets are unconfirmed.
- One run of a village sends at most 2^32 packets to a destination.
- A village skips empty lines, and reports a bad line on standard error and goes on. A line of over
  64 KB is reported as too long, whatever else is wrong with it. It keeps receiving after its input
  ends.
- A village saves nothing. Once restarted, it forgets what it had yet to send, and prints a packet
  again if the relay never heard its acknowledgment.
- However a village stops, short of being killed, it logs how many packets were unconfirmed, and the
  first line that it had read and not yet offered. With `--track`, its count of those still on their
  way includes the held and the unconfirmed, and is logged even if it's 0.

### Output and exit codes
- Reports that can't be printed don't stop the relay. If 1,024 are unread, newer ones are dropped.
  Packets that are given up together make one report for every 256. With `--state`, a packet whose
  report wasn't printed stays saved, and the next run reports it. If only its hold had run out, and
  that run has a longer one, none, or finds its village back, it's kept or sent instead.
- A log that isn't being read stops neither the relay nor a village. Lines are dropped once 1 MB of
  them is unread. A village whose packets aren't being read does wait, and acknowledges none.
- The exit code is 2 for bad options, and 1 if the socket fails, a village can't read its input or
  print a packet, the relay can't use its `--state` folder or print its last totals within 5 s, or a
  village stops with lines that were bad, unsent or unconfirmed, or with `--track`, not known to be
  delivered. Otherwise a stop by signal exits with 0.

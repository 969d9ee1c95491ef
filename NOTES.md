# Notes

## Open questions
- Should a new run wait a moment for a packet before it sends its call sign again? It doesn't, since
  only a frame that's ready may go ahead, and a packet that was never broadcast or held isn't saved.
  So if every run starts with just enough airtime for one frame, and ends before it has more, the
  call sign takes them all, and such a packet stays with its sender.

## Rules that must always hold
1. Packets are combined only when each receiver is known to hold all the others in the mix.
2. Decoding gives back the original bytes and length exactly.
3. A packet that has waited for a partner starts by its limit, however long that is and whatever
   arrives later, as long as the system wakes the relay within `--wake-margin` each time, counting
   any time spent saving. It has waited if, between taking it and first broadcasting it, the relay
   ever chose to be silent when the radio was free and the allowance let it transmit.
4. The relay never uses more than its allowance of airtime, in any period.
5. A packet that the relay takes is retried until it's acknowledged or reported as given up, and a
   retry never repeats a combination: no two packets share more than one broadcast.
6. A running village prints each packet once, however often it hears it.
7. The reported saving is the number of packets carried, less the broadcasts that carried them.
8. The relay is never silent while it may transmit and a packet that isn't held is past its limit.
9. With `--state`, no period has more than the allowance, however often the relay restarts.
10. With `--state`, a restart loses no packet: each is still delivered or reported as given up.
11. A sender is told that a line was delivered only if its destination has printed it.
12. No packet is broadcast for a village that's away, except one that had already waited for a
    partner.
13. Every held packet is in the end delivered or reported as given up, however busy the relay is and
    however often it restarts.
14. A relay that has a call sign keeps sending it for as long as it runs, and never before it's due.
15. Without `--call-sign`, the relay sends no call sign, and its totals don't mention any.
16. However slow its disk, the relay goes on both hearing and sending, and an acknowledgment that
    reached it in time counts.

## Other rules
- UDP stands for the radio. Frames have a checksum but no signature, so every station in range is
  trusted. Each session that the relay hears costs it about 40 bytes of memory, until it stops.
- The allowance wins over a limit: a packet that has only waited for the radio or for airtime may be
  late.
- A short newcomer doesn't pass a waiting packet with an earlier limit just because airtime is
  short.
- The relay waits only while all its new packets could still go alone, in order of their limits, and
  each start in time. Otherwise the first of them leaves early, with any partners that it has.
- If a mix, a retry, a newcomer or a frame of receipts would make a packet that has waited late, the
  one with the earliest limit among those that have waited goes instead. It goes alone if its
  partners would make another late, and receipts stay for a later frame if they would.
- A packet's wait is counted from when the relay first reads it from its socket and takes it, and a
  retry doesn't wait again. One with no new partner goes alone, however often it has before.
- Before the relay retries, finds a village away, gives up or stops, it hears all that's in its
  socket. So a frame that came late may count too, and a timeout that ends during a save takes
  effect after it. A flood is read 4,096 datagrams at a time, which counts as a late wake.
- With `--state`, a frame goes as soon as it's saved, without regard to what arrived meanwhile. If
  the passing of time alone has changed what should go, the relay saves that instead.
- The relay plans to start each packet `--wake-margin` early, and for its frame to take that much
  longer, on the radio and from the allowance. Only its real length is charged. So no more than
  limit / margin packets wait at once, and a packet whose limit is within the margin doesn't wait.
- The oldest new packet in a queue leaves as soon as it has a partner, without waiting for a third.
  A mix has at most 16 packets, each for a different village.
- The relay sends one frame at a time, and only while the allowance has room for the largest frame
  (1,383 bytes). Airtime is a frame's bits over `--bit-rate`, with nothing for a modem's preamble.
  Only the relay has an allowance.
- Packets may arrive out of order.
- The relay gives up after `--attempts` broadcasts and reports it, so that a dead village can't use
  up the airtime. Those before and after a hold all count. Only a sender with `--track` is told.
- With `--hold`, a village is away once `--away-after` broadcasts have carried packets for it,
  `--ack-timeout` has passed since the last of those ended, and nothing has been heard from it since
  the first. Later broadcasts don't put that off. `--away-after` has to be at least 1 and less than
  `--attempts`, and is ignored without `--hold`.
- An away village's packets are held, whatever their limits. One that had waited for a partner goes
  first, and is then held. A packet that's held once `--hold` has passed since the relay first took
  it is given up, so `--hold 0s` gives up on a village as soon as it's away.
- A held packet that was never broadcast gets a receipt as soon as the radio allows. For one that
  was, the broadcast stands as its receipt. A sender that missed either gets one when it repeats.
- Any frame from a village brings it back, and its held packets become a backlog. That's due at
  once, even a packet whose `--ack-timeout` is still running, unless it has no attempts left. The
  backlog isn't counted in `held`, and `--hold` doesn't run out on it.
- The backlog goes in the order that the relay took it, over all villages. It gives way to any other
  packet that's due or has a partner, even one for the same village. Only a village's oldest may
  join another's broadcast. Once broadcast, a packet is retried like any other.
- After giving way to four broadcasts running, the backlog's oldest packet goes. The count is one
  for all villages, and frames with no packet leave it alone. It starts afresh when a broadcast
  carries that packet, even as a partner, or when the radio is free and there's no backlog. The call
  sign still goes ahead. So does a packet that has waited, if the backlog's would make it late even
  without its partners.
- A restart keeps who is away, the backlog and its count, and the count of each village's unanswered
  broadcasts. It doesn't print `is away` again. A run without `--hold` forgets who was away, and
  sends their packets as a backlog. A packet saved by a version without `--hold` counts as taken at
  that version's last save.
- A tracked packet's sender is told once when it's first held, and once when it ends. The news rides
  with packets where it can, after any receipts, and gives way as receipts do. An acknowledgment
  that comes after the packet was given up changes nothing.
- A tracking village asks about each confirmed line every 20 s until it ends, and the relay only
  answers if it has news. A sender that overhears the acknowledgment takes that as delivery.
- The relay remembers how a tracked packet ended for an hour, or until it restarts. After that, its
  fate is unknown.
- The call sign is due when the relay starts, and `--identify-every` after its last frame began. It
  goes ahead of packets, receipts and news, in a frame that carries nothing else. Like any frame, it
  waits until the allowance has room for the largest, and for the silence after damage. It's charged
  to the allowance and to `airtime`, and with `--state` it's saved before it goes.
- If the call sign would make a packet that has waited late, the first of those goes instead. No
  packet waits for a partner while the call sign is due, so they run out.
- If the call sign is due again before the radio has been free for anything else, one other frame
  goes first, if any is ready. With `--state`, so does one at the start of a run, if the call sign
  was the last frame to go. Otherwise a run starts with the call sign's turn. A frame that was about
  to go at a cut counts as having had its turn.
- So the call sign may be late for the allowance, for a packet that has waited, and for another
  frame's turn. A bad `--identify-every` is refused even without `--call-sign`.
- With `--state`, the time spent off runs from the relay's last save to its next start, by the
  system's clock, and is none if that has gone back. A frame that was about to go at a cut is
  charged from the next start. Saved frames may count for up to a thousandth of a period too long.
  The same time counts toward `--hold`. While a packet is held, the relay saves at least once a
  minute, and more often just after it starts, so that a clock that goes back can't hold it forever.
- A packet that's queued again is due at once unless it's held, even in a full queue, and counts as
  `taken` in that run's totals. If it has had all its attempts, it's given up at once. One that was
  yet to go, and was never held, is left to its sender's repeats.
- A restarted relay counts on nothing that villages held, and doesn't remember finished packets. If
  a sender is still repeating one, it's taken as new.
- Saved airtime and attempts are judged by the new run's options. Frames that were over a period old
  are forgotten, even if the new `--period` is longer.
- State that the disk fails to read three times, a second apart, counts as damaged. The silence
  after damage outlasts another restart. A folder with no journal in it counts as new.
- A village saves nothing. Once restarted, it forgets what it had yet to send, and prints a packet
  again if the relay never heard its acknowledgment.
- A village keeps what it sends or overhears for 10 minutes, and the relay counts on that for 5. The
  rest is for its report and the mix to cross the air. If the relay hasn't yet heard of a restart,
  it may send a mix that the village can't decode. The village then says hello, and the packet is
  retried.
- Each run of a village is a session, and the relay orders them by when it first heard each. For 5
  minutes after a new one appears, a frame from an earlier one stops all mixes for that village
  until the new one is heard again. A late frame from a session that the relay had never heard looks
  like a restart, so it may cost an undecodable mix, and up to 5 minutes without mixes.
- A village repeats a packet until it hears it forwarded, acknowledged or receipted, or learns its
  fate, after `--resend-after` and then at doubling intervals of up to 8 times that. It reads no
  further input while 16 packets are unconfirmed.
- A village says hello when it starts, and whenever it has sent no frame for `--hello-every`.
- One run of a village sends at most 2^32 packets to a destination.
- A destination's queue holds 1,024 packets. One that doesn't fit stays with its sender.
- A village skips empty lines, and reports a bad line on standard error and goes on. A line of over
  64 KB is reported as too long, whatever else is wrong with it. It keeps receiving after its input
  ends.
- However a village stops, short of being killed, it logs how many packets were unconfirmed, and the
  first line that it had read and not yet offered. With `--track` it also logs how many were still
  on their way, even if that's none. Those include the held and the unconfirmed.
- Reports that can't be printed don't stop the relay. If 1,024 are unread, newer ones are dropped.
  Packets that are given up together make one report for every 256. With `--state`, a packet whose
  report wasn't printed stays saved, and the next run reports it. If only its hold had run out, and
  that run has a longer one, none, or finds its village back, it's kept or sent instead.
- A log that isn't being read stops neither the relay nor a village. Lines are dropped once 1 MB of
  them is unread. A village whose packets aren't being read does wait, and acknowledges none.
- The exit code is 2 for bad options, and 1 if the socket fails, a village can't read its input or
  print a packet, the relay can't use its `--state` folder or print its last totals within 5 s, or a
  village stops with lines that were bad, unsent or unconfirmed, or with `--track`, not known to be
  delivered. Otherwise a stop by signal exits with 0.

# Notes

## Open questions
- **What is the radio?** SPEC.md names none. Each frame is one UDP datagram, sent to every address
  given by `--in-range`: a modem's UDP bridge, or the other stations themselves. Frames have a
  checksum but no signature, so every station in range is trusted.
- **What if a packet's limit ends while the allowance is spent?** The allowance wins, since it may
  be the law or the battery. The packet then waits for airtime, and no longer for a partner.
  The same goes if the radio is busy, even with a mix that left while this packet was waiting.
- **For how long is a packet retried?** The relay gives up after `--attempts` broadcasts and reports
  it, so that a dead village can't use up the airtime. The sender isn't told.
- **Must anything outlast a restart?** Nothing is saved. A restarted relay has a fresh allowance,
  and doesn't retry what it had already broadcast. A restarted village forgets what it had yet to
  send, and prints a packet again if the relay never heard its acknowledgment.

## Rules that must always hold
1. Packets are combined only when each receiver is known to hold all the others in the mix.
2. Decoding gives back the original bytes and length exactly.
3. Waiting for a partner never holds a packet beyond its limit.
4. The relay never uses more than its allowance of airtime, in any period.
5. A packet that the relay takes is retried until it's acknowledged or reported as given up, and a
   retry never repeats a combination.
6. A running village prints each packet once, however often it hears it.
7. The reported saving is the number of packets carried, less the broadcasts that carried them.

## Other rules
- A packet's wait is counted from when the relay first takes it, and a retry doesn't wait again.
- The oldest new packet in a queue leaves as soon as it has a partner, without waiting for a third.
  A mix has at most 16 packets, each for a different village.
- The relay sends one frame at a time, and only while the allowance has room for the largest frame
  (1,383 bytes). Airtime is a frame's bits over `--bit-rate`, with nothing for a modem's preamble.
  Only the relay has an allowance.
- Packets may arrive out of order.
- A village keeps what it sends or overhears for 10 minutes, and the relay counts on that for 5. If
  the relay hasn't yet heard of a restart, it may send a mix that the village can't decode. The
  village then says hello, and the packet is retried.
- A village repeats a packet until it hears it forwarded, acknowledged or receipted, after
  `--resend-after` and then at doubling intervals of up to 8 times that. It reads no further input
  while 16 packets are unconfirmed.
- A destination's queue holds 1,024 packets. One that doesn't fit stays with its sender.
- A village skips empty lines, and reports a bad line on standard error and goes on. It keeps
  receiving after its input ends.
- Reports that can't be printed don't stop the relay. If 1,024 are unread, newer ones are dropped.
- The exit code is 2 for bad options, and 1 if the socket fails, a village can't print a packet, the
  relay can't print its last totals, or a village stops with bad lines or unconfirmed packets.
  Otherwise a stop by signal exits with 0.

# Notes

## Open questions
- **What is the radio?** SPEC.md names none. Each frame is one UDP datagram, sent to every address
  given by `--in-range`: a modem's UDP bridge, or the other stations themselves. Frames have a
  checksum but no signature, so every station in range is trusted.
- **What if a packet's limit ends while the allowance is spent?** The allowance wins, since it may
  be the law or the battery. The packet then waits for airtime, and no longer for a partner.
- **For how long is a packet retried?** The relay gives up after `--attempts` broadcasts and reports
  it, so that a dead village can't use up the airtime. The sender isn't told.
- **Must anything outlast a restart?** Nothing is saved. A restarted relay has a fresh allowance,
  and doesn't retry what it had already broadcast. A restarted village forgets what it had yet to
  send, and prints a packet again if the relay never heard its acknowledgment.

## Rules that must always hold
1. Packets are combined only when each receiver is known to hold all the others in the mix.
2. Decoding gives back the original bytes and length exactly.
3. Waiting for a partner never holds a packet beyond its limit.
4. The relay never uses more than its allowance of airtime, in any period.
5. A packet that the relay takes is retried until it's acknowledged or reported as given up, and a
   retry never repeats a combination.
6. A running village prints each packet once, however often it hears it.
7. The reported saving is the number of packets carried, less the broadcasts that carried them.

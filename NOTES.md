# Notes

## Open questions
- **Who may write a reading?** SPEC.md says that machines write and members observe, but not how to
  tell them apart. Here each machine has a key, and anyone who can reach the port may read. Plain
  CoAP isn't encrypted, so someone who can capture a machine's traffic can copy its key. Is the
  workshop's network trusted that far, or is DTLS wanted?
- **Should anything survive a restart?** Here nothing does, since an old reading would mislead.
  Machines have to write their state from time to time, and observers have to register again when a
  notice's Max-Age runs out.
- **What is sent while an acknowledgment is overdue?** Here only the retries are, as RFC 7641 asks.
  So an observer that doesn't answer can go longer without a notice than the longest silence that
  it asked for.
- **How late can a copy of a write come?** Rule 7 says never, but a copy is only recognized for CoAP's
  247 s, from the same address and port, and among the latest 250,000 writes. That count is for all
  machines together, so over about 1,000 writes a second shorten the time. Any other copy looks like
  a new write, and does undo later ones. To rule that out, machines would have to number their
  writes. Is that wanted?
- **Do machines start their message ids at random?** One that restarts, and within 247 s sends the
  very datagram that it sent before, is told that its write was taken when it wasn't. So `idle`,
  `cutting`, a restart and `idle` leave `cutting`. Numbered writes would settle this too.
- **Is anyone on the network hostile?** Reading needs no key. Registrations from 50 addresses, or
  1,000 forged from a display's, keep others out, and with `pmin=86400` aren't checked for a day.
  50,000 reads, which take seconds, let a late copy of a registration or a cancellation take effect.
  Keys for members, or a check soon after each registration, would help.
- **May a display be wrong until its longest silence is up?** Up to nine notices in ten aren't
  repeated if they're lost, and the default silence is 300 s. Making every notice a check would end
  that, for twice the datagrams.
- **How fast do machines write?** A write visits each of its reading's observers. With 1,000 of them,
  1,000 writes a second delayed nobody. With 49,000, 300 didn't, but 1,000 held up another reading's
  notices for over 10 s. Nothing limits a machine's pace. Is a limit wanted?

## Rules that must always hold
1. I never miss a slow drift. A change is measured from the last value that was sent to me, and one
   that reaches my step is sent.
2. I get no new notice during my quiet period, and none for less than my step unless my longest
   silence is up.
3. A change that was held in my quiet period reaches me when that ends, if it still qualifies.
4. While I answer checks promptly, and am due no more than 250 messages a second, I never go longer
   without a notice than my longest silence.
5. Registering again with the same token never doubles my notices.
6. If I answer checks I'm never forgotten, and if I never answer I am.
7. Only a machine can change its own readings, and a repeated datagram never undoes a later write.

## Other rules
- A value has 1 to 256 bytes of UTF-8, and whitespace around it is dropped.
- Numbers are compared to the nearest millionth, with ties to even, so `20` and `20.0` are the same,
  but are sent as the machine wrote them. One beyond about ±9.2e12 is refused with 4.00.
- An observer gets the value that's current at its turn. One that was replaced sooner is skipped.
- Writes take effect in the order that they arrive.
- The response to a registration counts as a notice: it starts a quiet period, and changes are
  measured from it. Registering again also ends an unanswered check.
- Observe numbers follow the clock, at one for each 50 µs, and run ahead of it if an observer's
  notices come faster. Once an observation has ended, the next with its token starts from the clock.
- An acknowledgment or a reset counts only if it's for the observer's last notice, or for an earlier
  attempt of the same check. A reset has to come within three minutes of the last notice.
- The same token from another port is another observer.
- A reading that has never been written can't be observed, and gets 4.04.
- An unknown, repeated or impossible condition gets 4.00. A registration or a cancellation that gets
  any error also ends the observation that had its token.
- A wrong or missing key gets 4.01. A short key only gets a warning at startup, and nothing slows
  down guesses.
- A datagram that's the same as a request from the last 247 s, id included, has no new effect. So
  machines and gadgets should start their ids at random when they boot. A confirmable copy gets the
  same status, but never an old value: a read gets the current one, and a registration gets its
  observer's last notice, or a plain read if that observation has ended. The latest 250,000 writes
  and 50,000 other requests are remembered.
- A machine may have 1,000 readings, and gets 4.03 for more.
- There may be 50,000 observers, and 1,000 from one address. Any more get the value with no Observe
  option.
- CoAP's ids only allow an address and port 250 messages a second, of which it may save up 3,000.
  Beyond that, its new notices wait in line: up to a second, or 4 s if it has 1,000 observations. Its
  non-confirmable requests get no response, but take effect unless they're registrations. A check
  that's under way is still repeated, and runs out, on time.
- A datagram of over 2,048 bytes is dropped. There's no block-wise transfer, discovery or proxying.

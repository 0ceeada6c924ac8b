# Notes

## Open questions
- **Who may write a reading?** SPEC.md says that machines write and members observe, but not how to
  tell them apart. Here each machine has a key, and anyone who can reach the port may read. Plain
  CoAP isn't encrypted, so someone who can capture a machine's traffic can copy its key. Is the
  workshop's network trusted that far, or is DTLS wanted?
- **Should anything survive a restart?** Here nothing does, since an old reading would mislead.
  Machines have to write their state from time to time, and observers have to register again when a
  notice's Max-Age runs out.
- **What is sent while an acknowledgment is overdue?** Here only the retries are, as RFC 7641 asks.
  So an observer that doesn't answer can go longer without a notice than the longest silence that
  it asked for.

## Rules that must always hold
1. I never miss a slow drift. A change is measured from the last value that was sent to me, and one
   that reaches my step is sent.
2. I get no new notice during my quiet period, and none for less than my step unless my longest
   silence is up.
3. A change that was held in my quiet period reaches me when that ends, if it still qualifies.
4. While I answer, I never go longer without a notice than my longest silence.
5. Registering again with the same token never doubles my notices.
6. If I answer checks I'm never forgotten, and if I never answer I am.
7. Only a machine can change its own readings, and a repeated datagram never undoes a later write.

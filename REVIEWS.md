# Reviews

## 2027-01-08, at 1c10ecc
One small bug. I found no panic, and nothing lost or wrong beyond the gaps below.

### What I tried
I ran the built server on loopback sockets, with a client of my own:
- README.md's example, and the ticket's cases but the sixth, in real time.
- 20,000 drawn writes and their 82,000 notices, against exact decimal arithmetic. They had ties,
  exponents, words, the largest numbers, and five observers at once with different steps and limits.
- Odd values, conditions, lifetimes, keys and `MACHINE_KEYS`. Datagrams around 2,048 bytes, IPv6,
  and 300,000 mutated requests.
- Another machine's key, copies of a write at 245 and 248 s, and a restart.
- A value that hovered at a limit for 280 s while every answer came 7 s late. A client with no
  message ids left, and 30,000 writes among timers of a few milliseconds.
- 1,000 and 49,000 observers of a fast reading, beside an alarm on another.

### Bug: a reset to the response to a registration doesn't end the observation
- **Input:** write `idle` to red's `r`. Register for it with a non-confirmable `GET`, and answer the
  non-confirmable 2.05 at once with a reset that has its message id. Then write `cutting`.
- **Right answer:** nothing more is sent. README.md says that a reset to a notice ends the
  observation. NOTES.md says that this response counts as a notice, and that a prompt reset for the
  last notice counts.
- **What it did:** it sent `cutting` as a check, and repeated it. The harm is small, since a reset to
  that check does end the observation.

### Gaps for the owner to decide
README.md or NOTES.md allows each of these, so none counts as a bug. I saw them all. The worst is first.
1. **A quiet period delays an alarm, or drops it.** With `st=2&gt=25&pmin=60` and 24.1, a write of 40
   at 1 s arrived at 60 s. When 24.5 followed at 51 s, the gadget never heard of 50 s at 40. The ticket
   says that a crossing "goes out at once". This is the open question in NOTES.md.
2. **So does one lost datagram, even with no `pmin`.** With `st=2&gt=25` and 20, the check for 23 at
   0.5 s was lost. 40 was written at 1 s and 24 at 1.5 s, and the gadget only ever got 23. Between
   later attempts, that wait is up to 24 s. Should a crossing bring the next attempt forward?
3. **An alarm may get just one try.** A gadget missed four attempts of a check for 23, and then 30 was
   written. That went out once, as the fifth attempt. It was lost, and the gadget was forgotten, so
   it didn't hear of 40 either. It can't tell until Max-Age runs out, which is 305 s by default.
   Should a change of state get five attempts of its own?
4. **A fast machine can show as offline while each of its writes gets 2.04.** It wrote `cutting` with
   `ttl=30` 1,000 times a second, with rising ids and no token. Its ids came round at 65.5 s, so later
   writes were taken for copies, and the door was told `offline` at 95.5 s. CoAP forbids reusing ids
   so soon, but README.md lists that pace, and doesn't warn that over 265 a second does so.
5. **A copy of a registration looks accepted, but has other limits.** A gadget registered with
   `st=20&gt=25`, then with `st=20&gt=30`, and then sent the first datagram again, as it might after a
   reboot with fixed ids. It got 2.05 with Observe, but heard nothing of a rise from 20 to 27. You've
   ruled that machines start their ids at random, but members' gadgets may not. A reply with no
   Observe option would warn them.
6. **A sensor's over-range value raises no alarm.** `9.9E37` gets 4.00, and the last value stays, so
   an observer with `gt=25` hears nothing until any `ttl` is up.

One measurement differs from README.md's. With 49,000 observers and 100 writes a second, another
reading's notice usually took 1 ms, but the longest delay in each of seven runs was 0.6 to 3.2 s, and
not under half a second. That may be this machine. The two lighter paces were as README.md says.

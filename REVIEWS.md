# Reviews
Both bugs below have since been mended, and the owner has settled every gap. README.md and NOTES.md
say what holds today.

## 2027-01-08, at 1c10ecc
One small bug. I found no panic, and nothing lost or wrong beyond the gaps below.

### What I tried
I ran the built server on loopback sockets, with a client of my own:
- README.md's example, and the ticket's cases but the sixth, in real time.
- 20,000 drawn writes and their 82,000 notices, against exact decimal arithmetic. They had ties,
  exponents, words, the largest numbers, and five observers at once with different steps and limits.
- Odd values, conditions, lifetimes, keys and `MACHINE_KEYS`. Datagrams around 2,048 bytes, IPv6,
  and 300,000 mutated requests.
- Another machine's key, copies of a write at 245 and 248 s, and a restart.
- A value that hovered at a limit for 280 s while every answer came 7 s late. A client with no
  message ids left, and 30,000 writes among timers of a few milliseconds.
- 1,000 and 49,000 observers of a fast reading, beside an alarm on another.

### Bug: a reset to the response to a registration doesn't end the observation
- **Input:** write `idle` to red's `r`. Register for it with a non-confirmable `GET`, and answer the
  non-confirmable 2.05 at once with a reset that has its message id. Then write `cutting`.
- **Right answer:** nothing more is sent. README.md says that a reset to a notice ends the
  observation. NOTES.md says that this response counts as a notice, and that a prompt reset for the
  last notice counts.
- **What it did:** it sent `cutting` as a check, and repeated it. The harm is small, since a reset to
  that check does end the observation.

### Gaps for the owner to decide
README.md or NOTES.md allows each of these, so none counts as a bug. I saw them all. The worst is first.
1. **A quiet period delays an alarm, or drops it.** With `st=2&gt=25&pmin=60` and 24.1, a write of 40
   at 1 s arrived at 60 s. When 24.5 followed at 51 s, the gadget never heard of 50 s at 40. The ticket
   says that a crossing "goes out at once". This is the open question in NOTES.md.
2. **So does one lost datagram, even with no `pmin`.** With `st=2&gt=25` and 20, the check for 23 at
   0.5 s was lost. 40 was written at 1 s and 24 at 1.5 s, and the gadget only ever got 23. Between
   later attempts, that wait is up to 24 s. Should a crossing bring the next attempt forward?
3. **An alarm may get just one try.** A gadget missed four attempts of a check for 23, and then 30 was
   written. That went out once, as the fifth attempt. It was lost, and the gadget was forgotten, so
   it didn't hear of 40 either. It can't tell until Max-Age runs out, which is 305 s by default.
   Should a change of state get five attempts of its own?
4. **A fast machine can show as offline while each of its writes gets 2.04.** It wrote `cutting` with
   `ttl=30` 1,000 times a second, with rising ids and no token. Its ids came round at 65.5 s, so later
   writes were taken for copies, and the door was told `offline` at 95.5 s. CoAP forbids reusing ids
   so soon, but README.md lists that pace, and doesn't warn that over 265 a second does so.
5. **A copy of a registration looks accepted, but has other limits.** A gadget registered with
   `st=20&gt=25`, then with `st=20&gt=30`, and then sent the first datagram again, as it might after a
   reboot with fixed ids. It got 2.05 with Observe, but heard nothing of a rise from 20 to 27. You've
   ruled that machines start their ids at random, but members' gadgets may not. A reply with no
   Observe option would warn them.
6. **A sensor's over-range value raises no alarm.** `9.9E37` gets 4.00, and the last value stays, so
   an observer with `gt=25` hears nothing until any `ttl` is up.

One measurement differs from README.md's. With 49,000 observers and 100 writes a second, another
reading's notice usually took 1 ms, but the longest delay in each of seven runs was 0.6 to 3.2 s, and
not under half a second. That may be this machine. The two lighter paces were as README.md says.

## 2027-01-08, a second review, at 6ca4776
One more bug, which is about speed under a heavy load. I found no panic. The code hasn't changed since
the review above, so its bug and gaps still stand.

### What I tried
I ran the built server on loopback sockets, with a client of my own:
- README.md's paces, with values that keep changing back, and the same load with and without limits.
- 300 gadgets for 15 minutes, so that Observe numbers came round. They dropped copies and old notices
  as RFC 7641 says, and 200 of them lost, delayed and doubled datagrams. None of 49,000 notices broke
  a rule, and every gadget had the right state and range after each of six lulls.
- 130,000 clients, a copy on each side of the 250,000th write, and 49,000 observers that vanished.
  Those were really forgotten, and their places were free 96 s later.
- The ticket's sixth case, 15 options that other CoAP clients may send, odd names of readings, text
  that resembles a number, and datagrams of 0 to 3 bytes.
- Closed ports beside a live observer, a server paused past a lapse, a second server on the same port,
  and a machine that writes fast and observes from one socket.

No third-party CoAP client or real network was to hand.

### Bug: a value that keeps changing back swamps the server, at a pace that README.md lists as safe
- **Input:** write 24.9 to red's `temp`, and register 49,000 observers with `st=2&gt=25&pmin=60`,
  1,000 from each of 49 addresses. Write 25.1 and 24.9 in turn, 100 times a second. Meanwhile blue
  writes a new word to its `state` every 10 s, confirmable, and a door observes that with no
  conditions. Everyone answers checks at once.
- **Right answer:** the door gets each state in under half a second. README.md gives that for 49,000
  observers and 100 writes a second, "with numbers and with words". The ticket also says that limits
  make no difference to any other observer. With `gt=25` left out, the door got all 20 states, each
  within 5 ms.
- **What it did:** it used a whole core and fell further and further behind. The door's notice was
  1.5 s late after 10 s, and 10 s late after 40 s, when none of the 49,000 had yet been sent a notice.
  After 80 s it was 27 s late. Five of the first 17 states never reached the door, and the server's
  socket dropped 13,544 datagrams in 200 s.
- **It needs neither `pmin` nor a limit.** With `st=2&gt=25`, the door was up to 16 s late. With no
  conditions, and `idle` and `cutting` in turn, it was 5 s late within a 20 s run.
- **It isn't this machine.** A write took 3 to 4 ms with no limit, or with a new word each time, which
  fits README.md's 300 a second. It took 14 ms when it hovered at the limit, or went between two
  words, so about 70 a second is the most. With 1,000 observers on one port and 1,000 writes a second,
  the same values delayed the door by under 1 ms.

### Gaps for the owner to decide
README.md or NOTES.md allows each of these, so none counts as a bug. I saw them all. The worst is first.
1. **A misspelled `ttl` turns off both lapsing and signing off, with no warning.** `cutting` with
   `TTL=1`, `tll=1` or `c.ttl=1` got 2.04. Over a second later, the machine signed off and got 2.02,
   and the reading still said `cutting`. `c.ttl` is an easy slip, since every condition may have that
   prefix. Should a write with an unknown parameter get 4.00, as a registration does?
2. **A door that's off the network for 93 s can say `idle` for a whole `pmax`.** One with `pmax=3600`
   missed the five attempts for `cutting`, and was forgotten. Once it was back, it heard nothing of
   `paused`, and its `idle` had a Max-Age of 3,605 s. Should README.md advise a short `pmax` for doors?
3. **A lost response to a non-confirmable renewal loses a change of state.** A door that showed `idle`
   missed the check for `cutting`, and registered again. That ended the check, and its response was
   lost too. The door sent the same datagram three more times, and got nothing in the 96 s that I
   waited. Should README.md tell gadgets to make their registrations confirmable?
4. **A label that looks like a number is treated as one.** Observers with no conditions weren't told
   when a version went from `1.1` to `1.10`, or a job from `0042` to `42`. The job ids `4e51234` and
   `20270108134911` got 4.00, so the job before stayed on show.

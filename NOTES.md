# Notes

## Open questions
- **Should readings take turns?** Observers go in the order that they're due, so the one that has gone
  longest without a notice is usually first. A door that was notified more recently than a crowd of
  49,000 waits until they've all been sent a change, which has taken up to 0.6 s at 100 writes a
  second. Taking readings in turn would spare the door, but the longest wait would no longer go first.

## Rules that must always hold
1. I never miss a slow drift. A change is measured from the last value that was sent to me, and one
   that reaches my step is sent.
2. I get no new notice during my quiet period, and none for less than my step unless it's a crossing
   or my longest silence is up.
3. A change that was held in my quiet period reaches me when that ends, if it still qualifies.
4. While I answer checks promptly, and am due no more than 250 messages a second, I never go longer
   without a notice than my longest silence.
5. Registering again with the same token never doubles my notices.
6. If I answer checks I'm never forgotten, and if I never answer I am.
7. Only a machine can change its own readings. A repeated datagram doesn't undo a later write if it
   comes within 247 seconds, from the same address and port, and repeats one of the latest 250,000
   writes, counting all machines together. A sign-off counts as a write.
8. A change of state is sent to me until I acknowledge it or a later notice, or my observation ends
   or is replaced. A notice is a *change of state* if its value differs from the last one sent to
   me, and either of the two is words. A crossing counts as one too.
9. No read and no new notice gives me a value that has lapsed.
10. A reading lapses only when its latest write's lifetime is up, or its own machine signs off.
11. Nothing that an observer does changes a reading or its lifetime, or keeps a machine from creating
    one.
12. I never miss a crossing of my limit because it's smaller than my step. There's a *crossing* when
    the current value and the last one sent to me are both numbers, and are in different ranges: high
    (over my `gt`), low (under my `lt`) or normal.
13. My limits make no difference to any other observer. Observations from one address and port still
    share its message ids, as below, and a crossing uses one as any notice does.
14. A write that's accepted has no parameter whose name the server doesn't know.
15. Registering again non-confirmably never leaves me on the wrong state because its response was
    lost, while my observation lasts.
16. A prompt reset to the last notice that I was sent ends my observation, and no other.

## Other rules
The owner has decided these:
- The workshop's network is trusted. There's no DTLS, no key for members and no slowing of guesses.
- Nothing has to survive a restart.
- While a check is unanswered, only its attempts are sent.
- Machines needn't number their writes, and are to start their message ids at random.
- A machine's pace isn't limited. README.md has the paces that were measured.
- A lost notice may leave a number wrong until the longest silence is up, but not a state. So every
  change of state is a check, and an answer to an attempt from before it only starts the count of
  attempts afresh.
- Such an answer is ignored once the latest notice is two minutes old, and a check lets go of earlier
  notices' ids after 247 s.
- To observers, a lapse is just as if the machine had written `offline` at that instant. So an
  earlier notice that's sent again may still have the value that lapsed.
- A refused write, or a recognized copy, neither renews a lifetime nor brings back a lapsed value.
- A registration that leaves no observer, for a reading that has never been written, gets 2.05 with
  `offline` and no Observe option. That's one over a quota, or a copy of one whose observation has
  ended.
- A crossing doesn't cut a quiet period short.
- A change of state doesn't bring a check's next attempt forward, and gets only the attempts that are
  left. A forgotten door can be wrong until its Max-Age runs out, so doors should ask for a short
  `pmax`.
- A request that's the same as a recent one is a copy, even from a gadget that has restarted, or a
  machine whose ids have come round.

The rest:
- A request that names the server's host or port gets the same answer as one that doesn't.
- A value has 1 to 256 bytes of UTF-8, and whitespace around it is dropped.
- Numbers are compared to the nearest millionth, with ties to even, so `20` and `20.0` are the same,
  but are sent as the machine wrote them. One beyond about ±9.2e12 counts as words in every rule.
- An observer gets the value that's current at its turn. One that was replaced sooner is skipped,
  even if it was past a limit.
- Writes take effect in the order that they arrive.
- The response to a registration counts as a notice: it starts a quiet period, and changes are
  measured from it. Registering again also ends an unanswered check, whose ids no longer count. A
  non-confirmable registration that takes over a token gets a check even if it's for another reading.
- Observe numbers follow the clock, at one for each 50 µs, and run ahead of it if an observer's
  notices come faster. Once an observation has ended, the next with its token starts from the clock.
- An acknowledgment or a reset counts only if it's for the observer's last notice, or for an earlier
  attempt of the same check. A reset has to come within three minutes of the last notice, and within
  247 s of its id's first use. Each attempt lets go of earlier notices' ids that are older than that.
- Each answer to an attempt from before a change of state starts the count afresh, if it comes within
  two minutes of the latest notice. That's sent again 2 s later, with the same id, or when its retry
  was due if that's sooner.
- The same token from another port is another observer.
- A cancellation for a reading that has never been written gets 4.04, but still ends the observation.
- A limit is never rounded: one with a digit other than 0 beyond six places, or beyond about ±9.2e12,
  is a bad one.
- An unknown, repeated or impossible condition gets 4.00. A registration or a cancellation that gets
  any error also ends the observation that had its token.
- A wrong or missing key gets 4.01. A short key only gets a warning at startup.
- A write's key is checked first, then its parameters' names, then its `ttl`, and then its value. An
  empty parameter is an unknown one. Of two `key`s, the first counts. `ttl` is spelled as `pmin` is,
  so `1e3` will do.
- `DELETE /machines/` and `DELETE /machines/red/` aren't sign-offs, and get 4.05.
- A datagram that's the same as a request from the last 247 s, id included, has no new effect. So
  machines and gadgets should start their ids at random when they boot. A confirmable copy gets the
  same status, but never an old value: a read gets the current one, and a registration gets its
  observer's last notice, even if that value has since lapsed, or the current value with no Observe
  option if that observation has ended. The latest 250,000 writes and 50,000 other requests are
  remembered.
- A machine may have 1,000 readings, and gets 4.03 for more.
- There may be 50,000 observers, and 1,000 from one address. Any more get the value with no Observe
  option.
- CoAP's ids only allow an address and port 250 messages a second, of which it may save up 3,000.
  Beyond that, its new notices wait in line: up to a second, or 4 s if it has 1,000 observations. Its
  non-confirmable requests get no response, but take effect unless they're registrations. A check
  that's under way is still repeated, and runs out, on time.
- A datagram of over 2,048 bytes is dropped. There's no block-wise transfer, discovery or proxying.

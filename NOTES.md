# Notes
No question about the spec is open. README.md says what a *check*, a *change of state*, a *crossing*
and a *lapse* are.

## Rules that must always hold
Notices:

1. I never miss a slow drift, or a crossing of my limit. Both are measured from the last value that
   was sent to me. A change that reaches my step is sent, and so is a crossing, however small.
2. I get no new notice during my quiet period. A change that was held in it reaches me when it ends,
   if it still qualifies.
3. I get no new notice for less than my step, unless it's a crossing or my longest silence is up.
4. While I answer checks promptly, and am due no more than 250 messages a second, I never go longer
   without a notice than my longest silence.
5. A change of state, which includes a crossing, is sent to me until I acknowledge it or a later
   notice, or my observation ends or is replaced.
6. My limits make no difference to any other observer. Observations from one address and port still
   share its message ids, and a crossing uses one as any notice does.

Observations:

7. Registering again with the same token never doubles my notices. Doing so non-confirmably never
   leaves me on the wrong state because its response was lost, while my observation lasts.
8. If I answer checks I'm never forgotten, and if I never answer I am.
9. A prompt reset to the last notice that I was sent ends my observation, and no other.

Readings:

10. Only a machine can change its own readings. Nothing that an observer does changes a reading or
    its lifetime, or keeps a machine from creating one.
11. A repeated datagram doesn't undo a later write if it comes within 247 seconds, from the same
    address and port, and repeats one of the latest 250,000 writes, counting all machines together.
    A sign-off counts as a write.
12. A write that's accepted has no parameter whose name the server doesn't know.
13. A reading lapses only when its latest write's lifetime is up, or its own machine signs off. No
    read and no new notice gives me a value that has lapsed.

## Other rules
### Writes and sign-offs
- Writes take effect in the order that they arrive, and machines needn't number them. One that's
  refused neither renews a lifetime nor brings back a lapsed value.
- A write's key is checked first, then its parameters' names, then its `ttl`, then its
  Content-Format, and then its value.
- A wrong or missing key gets 4.01. The first `key` that has an `=` counts, and any other is ignored.
  A short key only gets a warning at startup.
- An empty parameter is an unknown one. `ttl` is spelled as `pmin` is, so `1e3` will do.
- A value has 1 to 256 bytes of UTF-8. Whitespace around it counts toward the 256, and is dropped.
- Numbers are rounded with ties to even to be compared, but are sent as the machine wrote them.
- A machine may have 1,000 readings, and gets 4.03 for more.
- `DELETE /machines/` and `DELETE /machines/red/` aren't sign-offs, and get 4.05.

### Registering and canceling
- The same token from another port is another observer.
- An unknown, repeated or impossible condition gets 4.00. So does a limit with a digit other than 0
  beyond six places, since a limit is never rounded.
- A registration or a cancellation that gets any error also ends the observation that had its token.
  That includes the 4.04 for canceling before a reading's first write.
- A registration that's over a quota gets 2.05 with no Observe option. It has the current value, or
  `offline` if the reading has never been written.
- The response to a registration starts a quiet period, and changes are measured from it.
- Registering again ends an unanswered check, whose ids no longer count. A non-confirmable
  registration that takes over a token gets a check even if it's for another reading.
- Observe numbers follow the clock, at one for each 50 µs, and run ahead of it if an observer's
  notices come faster. Once an observation has ended, the next with its token starts from the clock.

### Answers to notices
- An acknowledgment or a reset counts only if it's for the observer's last notice, or for an earlier
  attempt of the same check. Each attempt lets go of earlier notices' ids that were first used 247 s
  or more before. A reset has to come within three minutes of the last notice, and within 247 s of
  its id's first use.
- Each answer to an attempt from before a change of state starts the count of attempts afresh. The
  latest notice is sent again 2 s later, with the same id, or when its retry was due if that's
  sooner. Such an answer is ignored once the latest notice is two minutes old.

### Copies
- The latest 50,000 requests that weren't accepted writes are remembered apart from those that were.
- A confirmable copy gets the same status as its request did, but never an old value. A read gets the
  current one. A registration gets its observer's last notice, even if that value has since lapsed.
  If that observation has ended, it's answered as one that's over a quota is.

### Datagrams and message ids
- CoAP's ids only allow an address and port 250 messages a second, of which it may save up 3,000.
  Beyond that, its new notices wait in line: up to a second, or 4 s if it has 1,000 observations. Its
  non-confirmable requests get no response, but take effect unless they're registrations. A check
  that's under way is still repeated, and runs out, on time.
- A datagram of over 2,048 bytes is dropped. There's no block-wise transfer, discovery or proxying.

# Reviews
Bugs 1 and 2 below have been fixed, and so have gaps 10, 11 and 13. The owner has decided that the
other gaps stay as built.

## 2027-01-08, at c41c765
I found two bugs. Both were seen on the built program, and both need a phone that's far behind on
its reading.

To *back up* riverside/201 below, connect it with a 4 KB receive buffer, and have it answer a call
from general/201 and stop reading. general/201 sends messages of 1,000 bytes until it keeps getting
`ERR backed_up`, which takes about 300.

### Bug 1: keys that were sent in time are timed out, so 999 fails or the wrong phone rings
**Input.** Load example.plan with extension 202 added at riverside, and register general/100,
riverside/20 and riverside/202. Back up riverside/201, and have it send `SAY a` until the switch
stops passing those on. Here that took 1,118. Set up the same again, but send 8 fewer, and then one
of these in a single write:

1. `HANGUP`, `DIAL`, `KEY 9`, `KEY 9`, `KEY 9`. It starts to read 33 seconds later.
2. `HANGUP`, `DIAL`, `KEY 2`, `KEY 0`, `KEY 2`. It starts to read 6 seconds later.

**The right answer.** general/100 rings in the first, and riverside/202 in the second, at the latest
when the caller catches up. There was no pause between the keys, so rules 1 and 3 of NOTES.md apply.
NOTES.md lets such a phone's commands wait, but not change their meaning.

**What it did.**
1. The caller got `DIALTONE`, `MORE`, `MORE`, `FAILED incomplete`, `ERR not_dialing`. No desk was
   ever told of the call.
2. The caller got `DIALTONE`, `MORE`, `WAITING`, `RINGING riverside/20`, `ERR not_dialing`, and
   riverside/20 rang.

It's rare, since the phone's unread replies have to reach their limit partway through the number.

### Bug 2: a phone that has disconnected stays in its call for a minute, and messages to it are lost
**Input.** Load example.plan, and register general/100. Back up riverside/201. It sends `HANGUP`,
dials 999, and then ends its side of the connection with `shutdown(SHUT_WR)`. A second later,
general/100 sends `ANSWER` and `SAY help is coming`.

**The right answer.** The desk gets `ENDED` and `MISSED 999 riverside/201 71201`, as README.md says
for a caller that disconnects before an answer. Or, if the phone still counts as connected, it gets
`CONNECTED` and the message when it reads.

**What it did.** The desk got `CONNECTED` and `OK`, and never `MISSED`. The caller then read to a
clean end of its connection. It got every earlier line, up to `RINGING general/100`, but neither
`CONNECTED` nor the message. When the caller didn't read, the desk stayed in the dead call for
60 seconds, and the caller's extension was `taken` when it tried to register again.

An ordinary call does the same. Five messages that were sent a second after the other end's shutdown
each got `OK`, and that phone read to the end without getting any.

### For the owner to decide
These follow from README.md or NOTES.md, but could hurt someone. I saw each on the built program.

1. **One phone can keep another from dialing 999.** A phone that's ringing gets `ERR not_idle` for
   `DIAL`. While general/202 redialed it nonstop, general/201 sent `HANGUP` and, 0.1 s later,
   `DIAL`. It got no dial tone in 50 tries. Sending both in one write worked every time. A lone desk
   can't dial out at all while a call waits for it, since it's rung again as it declines.
2. **An emergency call can end with no desk told to call back.** A desk that's backed up gets
   neither `HOLDING` nor `MISSED`, even once it has caught up, and any caller can back up a slow
   desk. Nor is there a `MISSED` after `FAILED offline`, even for a desk that had been sent
   `HOLDING`.
3. **A new plan can fail a queued emergency call, and the administrator just gets `LOADED`.** A
   plain `LOAD` did so by removing the only desk that was connected, which wasn't the first. So did
   a `RENUMBER` from 999 to 112, though the same desk was still connected.
4. **Anyone who can reach the port can register as a desk that's offline**, and gets its calls.
5. **`RENUMBER` can make a shown number ring someone else**, with no warning to the caller. It can
   also leave a connected phone with no emergency number.
6. **A dropped extension that's declared again goes to its old connection.** That gets the calls,
   and the new owner gets `taken`.
7. **`REMOVED` has no limit**, which is the open question in NOTES.md. Dropping a backed-up phone
   1,300 times queued 1,300 of them.
8. **A phone with about 4 KiB of unread replies, on top of being backed up, can't call for help
   until it reads.** Its 999 had rung no desk after 70 seconds. Rule 3 of NOTES.md makes no such
   exception.

### What else I tried
None of this showed a bug.
- 1,500 small random plans with clashes, marks and emergency numbers, against a model written from
  README.md. They agreed on which are refused, what the three reports list, and the number that's
  shown in 9,906 calls, each of which was then called back.
- 200 phones making 2,000 emergency calls at once, to three desks that declined half of the rings.
- Four loads at once and then a kill, 40 times. An administrator's connection reset during a load,
  300 times. Two switches on one data folder, and a folder that's linked or deleted while in use.
- Each saved file cut short, changed or missing. The switch kept its plan or refused to start,
  except that with its journal cut in half, it logged a warning and started with an empty plan.
- Lines around 1,024 bytes, split lines, an endless line, every Unicode character in a message, and
  plans with CRLF, tabs or a byte order mark. A phone that read nothing for 200 seconds lost
  nothing.
- A million marked 16-digit numbers, loaded four times: about 4 seconds each, 4.7 GB, and calls held
  up for under half a second. 10,000 marked short codes for 20,000 phones loaded in under 2 seconds.
- Closing a connection and registering again at once. That got `taken` a few times in a thousand.

## 2027-01-08, at 68a303b
I found no new bug. I looked where the review above didn't: at the queue while plans change, its
timers, long queues, the administrators' port and a failing disk. The code hasn't changed since that
review, so its two bugs stand. I didn't try them again.

### For the owner to decide
README.md and NOTES.md allow these, but each could hurt someone. I saw each on the built program,
with example.plan unless it says otherwise. They're numbered on from the eight above.

9. **A desk can answer one emergency caller and get another.** general/201 rang the desk, and
   general/202 was queued. general/201 hung up 10 ms before the desk sent `ANSWER` and
   `SAY is this 201?`, and general/202 heard that. The desk's lines did show the change of caller,
   but `ANSWER` can't say which call it means.
10. **A desk that has lost its network can't come back, and its calls ring the dead connection.**
    I left the old connection open and silent, in place of cutting a network. For the minute that I
    watched, the desk got `taken` and a 999 caller had only `RINGING general/100`. No command lets an
    administrator free an extension.
11. **A plain `LOAD` can leave an emergency call with nobody to call back.** With
    `emergency 999 general 100 riverside 20` and general/100 offline, a call rang riverside/20.
    Loading example.plan took that desk off the list, and got `LOADED`. The desk went on ringing, but
    when the caller gave up, it got only `ENDED`, and nobody got `MISSED`. A `RENUMBER` from 999 to
    112 did the same to a desk that was still listed.
12. **An orderly restart may not tell the desk who was waiting.** With one call ringing and one
    queued, SIGTERM gave the desk both `MISSED` lines in one run. In two others it got none, then or
    after the restart, and the callers got `FAILED offline`.
13. **A plan can leave a site with no emergency number, without a warning.** With example.plan's
    first line moved to the end, 999 belongs to riverside alone. As a first plan, that got `LOADED`.
    At general, the first 9 got `FAILED unknown`, and none of the three reports mentioned it.
14. **An ordinary call that's only ringing keeps a desk from an emergency call.** A 999 call was
    still queued behind one after 65 seconds. The desk had been sent one `HOLDING`, and its `ANSWER`
    took the ordinary call.
15. **If a desk's connection drops just after it answers, the emergency call is over.** With the two
    desks of 11, the caller got `CONNECTED` and `ENDED`. The other desk was free, and was told nothing.
16. **When thousands of queued callers give up together, other calls wait.** With extensions added
    at riverside, a call to 2222, whose desk was free, took 0.1 s to ring after 1,000 hung up at once.
    It took 0.8 s after 3,000, 10 s after 10,000 and 16 s after 14,000. With eight desks, 14,000 held
    a phone up for 25 s.

### What else I tried
None of this showed a bug.
- About 7,000 random sessions against a model written from README.md and NOTES.md, in which phones
  dialed, answered, declined and disconnected while plans were loaded. The two agreed on every line
  to the phones, over 107,000 rings of a desk, and on 116,000 loads, including each line of 11,000
  `BREAKS`. The model has no timers or slow readers. It skips a plan that completes several phones'
  keys at once, and only 20 plans completed one phone's.
- Calls going round two desks by the real clock, each moving or holding at 15 seconds.
- Up to 14,000 emergency calls that were dialed and then given up at once. Each desk that kept
  reading got every `HOLDING` and `MISSED`. A key that was sent in time still counted, though the
  switch was busy or suspended past its deadline.
- A `LOAD` that gave 3,500 more desks to 9,500 queued calls, which held phones up for 4 seconds.
- Dialing 999 and closing or resetting the connection at once. A registered phone always left a
  `MISSED`. A stream whose every write ends partway through a line, and a line sent a byte at a time.
- Strangers filling either port with silent connections, half a line or wrong tokens. Phones and
  administrators still got in, and a desk that was connected stayed so. Empty and nearly right
  tokens were refused.
- An administrator that sends a plan and ends its side at once. One that stopped reading a long
  report for 75 seconds was disconnected, which is the listener's limit.
- Saves that fail, by a limit on the size of files. They got `ERR not_saved`, a call went on, and the
  same plan loaded once the limit was lifted. SIGTERM during a large load, which finished and was kept.
- Sixteen loads of a million numbers at once: one `LOADED`, fifteen `ERR conflict`, and 3.7 GB. Plans
  with 49,000 emergency numbers or 500 sites, and a report of 980,000 lines, each in under 2 seconds.
- 400 loads of 1 MB and 30,000 connections, with no growth in memory or in the data folder.
- Plans with invalid UTF-8, a lone CR, other scripts' digits, `END` in a comment, or a site called
  `shown`.

# Notes

## Open questions
None.

## Rules that must always hold
1. When I've dialed a number that no further digit could change, it rings at once. While a
   further digit could change it, the switch gives me time to dial that digit.
2. Any number that my phone shows for a call, also in `MISSED`, reaches that caller, even if I pause
   between digits, and even after a `LOAD`. `RENUMBER` is the deliberate exception, and may give the
   number to another phone.
3. From any connected phone, even a dropped one, an emergency number is put through on its last
   digit, even if I pause between digits. A plan that would get in the way of that is refused.
   The one limit is that while my commands are held back, even that number waits until I read.
4. What I say goes only to the phone that I'm connected to, in order, and I'm in one call at most.
5. Only an administrator can see or change the plan. A refused plan changes nothing, and an accepted
   one survives a crash.
6. After a `LOAD`, every number that rang a phone when dialed without a pause still rings that phone.
   For an emergency number, that's its first desk.
7. My emergency call is never lost in silence. Until it's answered or I hang up, it's ringing a desk
   or queued, or I've been told that it failed.
8. No desk is free while a call waits for it, and no later call, emergency or ordinary, gets that
   desk first.
9. Marking a rule `shown` never changes which phone a number rings, or when.
10. A site with no marked rule shows every caller by its shortest number for them that's neither
    hidden nor an emergency number, or else by their full number.
11. However often desks decline, what's waiting to go to my phone stays bounded.
12. Keys that I send without a pause ring the same phone, however far behind I am on my reading.
13. An extension has one connection at most. Once that's been freed, nothing that the old connection
    does affects the next one, or gets its lines.
14. Only an administrator can disconnect another phone.
15. A plan in which any site has an emergency number is only accepted if every site has one.
16. If I give up while my emergency call rings a desk, that desk gets one `MISSED`, whatever plans
    have come since, unless it's backed up or has left the plan.

## Other rules
- A new switch has an empty plan, so no phone can register until one is loaded.
- Phones have no passwords, so whoever can reach their port may register any extension that's free,
  even an emergency desk's. "The original caller" means the extension that called.
- A new connection never takes an extension from an old one. So a phone that lost its network gets
  `taken` until an administrator disconnects it, or TCP notices, which takes minutes.
- `DISCONNECT` gets `ERR not_connected` even for words that couldn't name a phone. The phone is sent
  no reason, and nothing stops it from registering again. The log names the administrator.
- A phone gets one `REMOVED` for each drop, even if it's backed up, since only an administrator can
  cause that.
- A dropped extension that's declared again is the same phone. If it's still connected, it makes and
  gets calls again, without being told.
- A number waits for a longer one even when both ring one phone, as 5 does for 55.
- A number is hidden whenever a shorter one begins it. So a plan with extension 99 and emergency
  number 999 is refused.
- Even a site with no extensions needs an emergency number if another has one. A saved plan that
  lacks one starts and works as it's written, but is refused if it's loaded again.
- An emergency number has up to eight desks, and rings the first that's free. A call waits while
  it's queued, or once it has rung one desk for 15 seconds. The earliest dialed takes the next free
  desk. It fails only when it isn't ringing and no desk but the caller is connected.
- An emergency call's place in the queue comes from its last digit. It keeps that place when a desk
  declines it or lets it ring.
- A desk that's backed up isn't free. It's rung as soon as it has caught up. Nor is a phone free
  once its connection has broken, while the commands that it sent first are run.
- `HOLDING` is sent each time that a call starts to wait and gets no desk. It comes after the lines
  of any other call that the same event gives to that desk. A desk that connects later, or that a
  new plan adds, isn't told of the calls that are holding.
- While an emergency caller is backed up, it isn't sent `RINGING` or `QUEUED` as its call moves, and
  those lines aren't made up later. It still gets `CONNECTED`, `FAILED offline` and the line that
  ends its dialing, even if it's a new plan that ends it. So the last `RINGING` that it got may not
  name the desk that answers.
- Two desks that dial their own emergency number at once both stay queued. Each gets `HOLDING`, and
  can hang up to answer the other.
- A phone is busy while it's dialing, queued, ringing or talking, so calling your own extension
  gives `busy`.
- An ordinary call rings until one end hangs up or disconnects.
- A rule leads straight to an extension. The other site's rules aren't applied to the result.
- A rule only makes numbers for extensions that are declared, whether or not they're online, so an
  unused part of its pattern hides nothing and delays nothing.
- A site can't point an emergency number that's for every site at a phone of its own. To have a desk
  at each site, declare the number at each.
- A caller is shown by the earliest rule at the receiving site that's marked `shown` and leads to
  them. Rule 2 outranks the mark, so a rule is passed over for a caller if its number for them is
  hidden, rings another phone or is an emergency number. The next marked rule is then tried, and
  after the last they're shown as if none were marked. Such a plan isn't refused.
- A marked rule that loses its number to an extension or an earlier rule is still used if the winner
  rings the same phone.
- Marks aside, of two caller's numbers of the same length, the extension is shown, or else the
  earlier rule's. It may be a short code, but never an emergency number.
- `LOAD` may not turn a number from ordinary to emergency, or back.
- While a dropped phone is connected, each emergency number of its site has to stay one, with the
  same first desk. If nothing else breaks, `BREAKS` lists those that wouldn't, as in
  `999 for general/100 at riverside`. So the reply to a `LOAD` can depend on who's connected.
- A hidden number that would cease to be a number, or become hidden `always`, is listed under `BREAKS`
  even if its first digits would ring the same phone. Its last key would be refused.
- If the plan changes while a phone is dialing, all of its keys are read by the new plan. If that
  makes them complete, they ring at once. If it makes them only the start of a number, the phone gets
  30 seconds from then for its next key. Otherwise it keeps the time that it had. Emergency calls
  that were already waiting get their desks first.
- A phone that a plan drops keeps its connection and its call. While its site remains, it gets `MORE`
  and `WAITING` as any phone there does, and `FAILED removed` only when its dialing ends. If its site
  is gone, that comes at the first key that no emergency number goes on with.
- A message with a control character, even a tab, or a mark that changes the direction of text is
  refused as `bad_command`.
- Once 16 KiB is waiting to go to a phone, messages to it are refused as `backed_up` and calls find
  it busy. That's on top of what its socket holds, which may be hundreds of KB. However slowly it
  reads, it isn't disconnected, and its own commands are run until their replies add another 4 KiB.
- When a phone's commands are taken again, its 4 or 30 seconds for a key start again, unless it has
  longer left. So a key that was waiting is in time even if it was sent after a long pause.
- A phone that has ended its side of the connection loses its last lines if it reads none of them
  for a minute. If some of its commands are held back, it stays in its call until it reads.
- A phone's connection is closed if it hasn't registered in a minute, or if a line takes 30 seconds
  to arrive. A line that's already too long is dropped as it comes, and only mustn't stall that long.
  A registered phone may be silent for any time.
- Up to 64 administrators may be connected. Each may be silent for ten minutes between lines, even
  within a plan. A line has a minute to arrive and up to 4,096 bytes, so a long list of extensions
  takes several `extensions` lines.

# Notes

## Open questions
None.

## Rules that must always hold
1. When I've dialed a number that no further digit could change, it rings at once. While a further
   digit could change it, the switch gives me time to dial that digit. Keys that I send without a
   pause ring the same phone, however far behind I am on my reading.
2. Any number that my phone shows for a call, also in `MISSED`, reaches the extension that called,
   even if I pause between digits, and even after a `LOAD`. `RENUMBER` is the deliberate exception.
3. After a `LOAD`, every number that rang a phone when dialed without a pause still rings that phone.
   For an emergency number, that's its first desk.
4. Marking a rule `shown` never changes which phone a number rings, or when. With no mark, a caller
   is shown by the site's shortest number for them that's neither hidden nor an emergency number, or
   else by their full number.
5. From any connected phone, even a dropped one, an emergency number is put through on its last
   digit, even if I pause between digits. The one limit is that while my commands are held back,
   even that number waits until I read. A plan is refused if it would get in such a number's way, or
   if it gives one to only some of its sites.
6. My emergency call is never lost in silence. Until it's answered or I hang up, it's ringing a desk
   or queued, or I've been told that it failed. If I give up while it rings a desk, that desk gets
   one `MISSED`, whatever plans have come since, unless it's backed up or has left the plan.
7. No desk is free while a call waits for it, and no later call, emergency or ordinary, gets that
   desk first.
8. However often desks decline, what's waiting to go to my phone stays bounded.
9. What I say goes only to the phone that I'm connected to, in order, and I'm in one call at most.
10. An extension has one connection at most. Once that's been freed, nothing that the old connection
    does affects the next one, or gets its lines.
11. Only an administrator can see or change the plan, or disconnect another phone. A refused plan
    changes nothing, and an accepted one survives a crash.

## Other rules
**Plans**
- A new switch has an empty plan, so no phone can register until one is loaded.
- A rule leads straight to an extension, and the other site's rules aren't applied to the result. It
  only makes numbers for extensions that are declared, whether or not they're online, so an unused
  part of its pattern hides nothing and delays nothing.
- A number waits for a longer one even when both ring one phone, as 5 does for 55.
- A site can't point an emergency number that's for every site at a phone of its own. To have a desk
  at each site, declare the number at each.
- Even a site with no extensions needs an emergency number if another has one. A saved plan that
  lacks one starts and works as it's written, but is refused if it's loaded again.
- A marked rule that can't be shown for a caller is passed over, and its plan isn't refused. One
  that loses its number is still used if the winner rings the same phone.
- Marks aside, of two caller's numbers of the same length, the extension is shown, or else the
  earlier rule's. A short code may be shown.

**Changing the plan**
- A hidden number that would cease to be a number, or become hidden `always`, is listed under
  `BREAKS` even if its first digits would ring the same phone.
- A dropped phone's emergency numbers have to keep their first desks too. `BREAKS` lists them only
  if nothing else breaks, as in `999 for general/100 at riverside`.
- If the plan changes while a phone is dialing, all of its keys are read by the new plan. If that
  makes them complete, they ring at once. If it makes them only the start of a number, the phone gets
  30 seconds from then for its next key. Otherwise it keeps the time that it had. Emergency calls
  that were already waiting get their desks first.
- A phone that a plan drops keeps its connection and its call. While its site remains, it gets `MORE`
  and `WAITING` as any phone there does, and `FAILED removed` only when its dialing ends. If its site
  is gone, that comes at the first key that no emergency number goes on with.

**Calls**
- A connected phone is busy unless it's free, as a desk is, so calling your own extension gives
  `busy`. An ordinary call rings until one end hangs up or disconnects.
- A message with a control character, even a tab, or a mark that changes the direction of text is
  refused as `bad_command`. One to a phone that's backed up is refused as `backed_up`.
- An emergency call's place in the queue comes from its last digit, and it keeps that place when a
  desk declines it or lets it ring.
- `HOLDING` comes after the lines of any other call that the same event gives to that desk. A desk
  that connects later, or that a new plan adds, isn't told of the calls that are holding.
- Two desks that dial their own emergency number at once both stay queued. Each gets `HOLDING`, and
  can hang up to answer the other.

**Connections**
- A new connection never takes an extension from an old one. So a phone that lost its network gets
  `taken` until an administrator disconnects it, or TCP notices, which takes minutes.
- `DISCONNECT` gets `ERR not_connected` even for words that couldn't name a phone. The phone is sent
  no reason, and nothing stops it from registering again. The log names the administrator.
- A phone is never disconnected for reading slowly. The 16 KiB that backs it up is on top of what
  its socket holds, which may be hundreds of KB.
- A phone that has ended its side of the connection loses its last lines if it reads none of them
  for a minute. If some of its commands are held back, it stays in its call until it reads.
- A phone's connection is closed if it hasn't registered in a minute, or if a line takes 30 seconds
  to arrive. A line that's already too long is dropped as it comes, and only mustn't stall that long.
  A registered phone may be silent for any time.
- Up to 64 administrators may be connected. Each may be silent for ten minutes between lines, even
  within a plan. A line has a minute to arrive and up to 4,096 bytes, so a long list of extensions
  takes several `extensions` lines.

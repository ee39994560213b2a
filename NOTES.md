# Notes

## Open questions
- **Does "always reaches the original caller" outlast a change of plan?** Taken as yes: `LOAD`
  refuses a plan that would break a number that a phone may have been shown. But then no phone could
  ever be removed, so `RENUMBER` lets an administrator break such numbers on purpose.
- **Must a phone prove who it is?** The spec doesn't say, so it needn't. Whoever can reach the
  phones' port may register any extension that's free, even an emergency desk's. "The original
  caller" means the extension that called.
- **What should an emergency call do when its phone is busy or offline?** It fails at once and says
  why, like any other call. There's no queue and no second desk.
- **What does "hidden" mean when the switch can wait for more digits?** Taken broadly: a number is
  hidden if a shorter one begins it, since a caller who pauses there gets the shorter one. So a plan
  with extension 99 and emergency number 999 is refused.

## Rules that must always hold
1. When I've dialed a number that no further digit could change, it connects at once. While a
   further digit could change it, the switch gives me time to dial that digit.
2. When I dial the number that my phone showed for a call, I reach the phone that called me, even if
   I pause between digits.
3. A declared emergency number rings its phone on the last digit, even if I pause between digits. A
   plan that would get in the way of that is refused.
4. What I say goes only to the phone that I'm connected to, in order, and I'm in one call at most.
5. Only an administrator can see or change the plan. A refused plan changes nothing, and an accepted
   one survives a crash.

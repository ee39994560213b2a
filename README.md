# Merged Dialing Plan

This is a call switch for a health service whose clinics have merged, but have each kept their own
extensions, prefixes and short codes. Phones connect over TCP, register at a site and send digits
one at a time. The switch decides when a number is complete, rings the phone that it leads to, and
carries a text conversation. It shows each caller by a number that can be dialed back, and it
queues emergency calls for their desks.

## Running it
Build the switch with `stet build`, and then run the rest of this section in one bash shell. First
start it and load [example.plan](example.plan), whose two sites both have an extension 201. The
comments show what each line prints, apart from the switch's own log.

    export ADMIN_TOKENS=ann:$(od -An -N16 -tx1 /dev/urandom | tr -d ' ')
    tmp/main --listen 127.0.0.1:7000 --admin 127.0.0.1:7001 --data "$(mktemp -d)" &
    sleep 1

    admin=3 riverside=4 general=5
    exec 3<> /dev/tcp/127.0.0.1/7001 4<> /dev/tcp/127.0.0.1/7000 5<> /dev/tcp/127.0.0.1/7000
    send() { printf '%s\n' "${@:2}" >&$1; }  # Sends each argument as a line.
    get() { head -n $2 <&$1; }               # Prints that many lines.

    send $admin "ADMIN ${ADMIN_TOKENS#ann:}" LOAD "$(cat example.plan)" END
    get $admin 2      # OK, LOADED 1

Both phones register. Then riverside's 201 dials 401, which is its number for general's 201, and
they talk.

    send $general 'REGISTER general 201'
    get $general 1    # REGISTERED general/201
    send $riverside 'REGISTER riverside 201' DIAL 'KEY 4' 'KEY 0' 'KEY 1'
    get $riverside 5  # REGISTERED riverside/201, DIALTONE, MORE, MORE, RINGING general/201
    send $general ANSWER 'SAY Ward 2 here'
    get $general 3    # INCOMING 71201, CONNECTED, OK
    send $riverside 'SAY Is bed 4 free?' HANGUP
    get $riverside 4  # CONNECTED, HEARD Ward 2 here, OK, OK
    get $general 2    # HEARD Is bed 4 free?, ENDED

The phone at general was shown 71201, since 201 would be itself. It dials that to call back.

    send $general DIAL 'KEY 7' 'KEY 1' 'KEY 2' 'KEY 0' 'KEY 1'
    get $general 6    # DIALTONE, MORE, MORE, MORE, MORE, RINGING riverside/201
    send $riverside ANSWER
    get $riverside 2  # INCOMING 401, CONNECTED
    send $general 'SAY Yes, it is'
    get $riverside 1  # HEARD Yes, it is
    kill $!

For real use, give `--data` a lasting folder, which is where the switch saves its plan, and read
[Limits](#limits) first.

## Plans
[example.plan](example.plan) uses every kind of line. `#` begins a comment.

| Line | Meaning |
|-|-|
| `site NAME CODE` | Begins a site. Its code is digits that no other site has |
| `extensions 201 202 …` | Declares the site's phones |
| `rule 4XX SITE 2XX` | Dialing 4 and two digits here rings 2 and those digits at SITE. With no Xs, it's a short code |
| `rule 8XXX SITE XXX shown` | The same, but *marked*: this site shows the callers that it leads to by its numbers |
| `emergency 999 SITE EXTENSION …` | Declares an emergency number and up to eight desks, for this site, or for all if it comes before the first |

- If a number has several meanings, the site's own extension wins, and then the earliest rule.
- A number is *hidden* if a shorter one begins it, since a caller who pauses gets the shorter one.
- An emergency number rings on its last digit, so a longer number that begins with it can't be
  dialed. A plan is refused if a shorter number begins an emergency number, or if the same digits
  lead to another phone.
- If any site has an emergency number, every site needs at least one. Otherwise the plan is refused
  at the `site` line of the first without one, unless it has another mistake to report.
- Each desk has to be declared, and listed once. Two lines that give a site the same emergency
  number need the same list. For precedence, reports and `BREAKS`, the number's phone is its first
  desk.
- Every phone also has a *full number*, `*CODE*EXTENSION*`, which works at every site.
- A caller is shown by one of the receiving site's numbers that rings them, and that's neither hidden
  behind a shorter one nor an emergency number. Of those, it's the earliest marked rule's, or else
  the shortest. If there's none, they're shown by their full number.
- A mark changes neither precedence nor the reports, and `LOAD` may add or remove it freely.

A plan may have 1 MiB of text, 500 sites, 20,000 extensions, 10,000 rules, and a million numbers
once its rules are applied. A number has up to 16 digits. A million six-digit numbers load in about
a second, and need about 1 GB while one plan replaces another. With 16 digits, allow 5 GB. Marking
every rule adds up to a second and 0.5 GB.

## Phones
Each message is a line of UTF-8, of up to 1,024 bytes from a phone. A phone begins with
`REGISTER site extension`, for an extension that's declared and not in use. It may then send `DIAL`,
`KEY key`, `ANSWER`, `SAY message` and `HANGUP`, as the example shows.

A key is a digit, `*`, or `#` to say that the number is finished. Its reply is one of these:

| Reply | Meaning |
|-|-|
| `MORE` | It isn't a number yet. After 30 seconds with no key, dialing fails |
| `WAITING` | It's a number, but a further digit could change it. It's called after 4 seconds, or at `#` |
| `RINGING site/extension` | The call has been put through |
| `QUEUED` | It's an emergency call, and no desk is free yet |
| `FAILED why` | `unknown`, `incomplete`, `offline`, `busy`, or `removed` if the caller has left the plan |

`HANGUP` also stops dialing, or declines a call.

A phone that a new plan drops is sent `REMOVED`. It gets no more calls, but can dial the emergency
numbers that the plan in force declares for its site, or those for every site if its site is gone
too. It has no number to show, so the desk gets `INCOMING removed site/extension`. Whatever else it
dials ends in `FAILED removed`. While it's connected, a `LOAD` that would take one of those numbers
from it gets `BREAKS`.

A refused line gets `ERR` and a reason. `register_first`, `no_such_phone`, `taken` and `full` close
the connection. Once a phone has registered, `bad_command`, `too_long`, `not_idle`, `not_dialing`,
`not_ringing`, `not_connected` and `backed_up` leave it and its call as they were.

A phone is *backed up* once 16 KiB is waiting to go to it. If its replies add another 4 KiB, its
commands are *held back* until it reads. Its time for the next key doesn't run out meanwhile, so the
keys that are waiting count as in time. When it catches up, its 4 or 30 seconds start again, unless
it has longer left.

A phone that ends its side of the connection leaves its call and frees its extension as soon as its
earlier commands have run. It can still read the lines that were waiting for it.

## Emergency calls
A call that's dialed by an emergency number rings that number's first free desk, or else is queued.
A desk is *free* if it's idle, isn't backed up and isn't disconnecting. A desk's other numbers make
ordinary calls. Once an emergency call is answered, it's like any other.

A call *waits* while it's queued. It also waits once it has rung one desk for 15 seconds, though
that desk goes on ringing and may answer. If its desk declines or disconnects, it waits again. As
soon as calls that wait have a free desk, the earliest dialed rings the next free one after the one
that it last rang, going round the list. A desk that was still ringing for it gets `ENDED`.

| Line | Who gets it, and when |
|-|-|
| `RINGING site/extension` | The caller, each time that a desk is rung |
| `QUEUED` | The caller, when it's left ringing no desk. It counts as busy |
| `FAILED offline` | The caller, when it's ringing no desk and none but itself is connected |
| `EMERGENCY number site/extension` | A desk that's rung, just before `INCOMING`. It names the caller |
| `HOLDING number site/extension` | The call's desks, when it starts to wait and gets none, apart from one that it's ringing |
| `MISSED number site/extension callback` | The call's desks and the one that it's ringing, if the caller hangs up or disconnects before an answer. The callback is the number that this desk would be shown, or `removed` |

`HOLDING` and `MISSED` go neither to the caller nor to a desk that's backed up. A caller that's
backed up gets `RINGING` or `QUEUED` only as the line that ends its dialing, and the others aren't
made up later. Its call keeps its place and rings desks as usual, and it still gets `CONNECTED` or
`FAILED offline`.

An unanswered call has the desks that the plan in force gives its number, or none if that's no
longer an emergency number for the caller. A new plan stops no ringing, unless it gives a waiting
call a free desk. The desk that's ringing gets one `MISSED` after its `ENDED`, listed or not, unless
it's backed up or has left the plan. That gives the number that was dialed, and the callback by the
plan in force.

## Administrators
Begin with `ADMIN token`. ADMIN_TOKENS holds `name:token` pairs, separated by commas.

| Command | Reply |
|-|-|
| `AMBIGUOUS site` | The numbers that have several meanings, or that have to wait for a further digit |
| `HIDDEN site` | The numbers behind a shorter one, either `after a pause` or `always` |
| `UNREACHABLE site` | The phones that only a full number reaches from there, and the rules that lead to no phone |
| `SHOW` | The plan's text |
| `LOAD`, the plan's lines, `END` | `LOADED revision`, `REFUSED line n: why`, or `BREAKS n` and a line for each number that would stop ringing its phone, become hidden, or change between ordinary and emergency. One that's hidden `after a pause` counts as ringing its phone, and one that's hidden `always` doesn't |
| `RENUMBER`, the plan's lines, `END` | The same, but it's allowed to break numbers. Try `LOAD` first, to see which |
| `DISCONNECT site extension` | `OK`, or `ERR not_connected` if no such phone is connected |

The first four reply with `OK n` and n lines, or `ERR no_such_site`. A load may also get
`ERR conflict` if another was accepted meanwhile, `ERR not_saved`, or `ERR maybe_saved`, after which
the same plan should be loaded again. `ERR denied`, `bad_command` and `too_long` close the connection.

`DISCONNECT` frees the extension of a phone that has lost its network, or of any other, even one
that's dropped or held back. For everyone else, it's as if that phone had disconnected. Nothing more
from its connection is run. That's closed, and may lose its unread lines.

## Limits
These are known, and the owner has decided that they stay.

**Trust and numbers**
- Nothing is encrypted and phones have no passwords, so keep both ports on a network that you trust.
  Anyone who can reach the phones' port can register as a desk that's offline, and get its calls.
- `RENUMBER` can give a number to another phone, so someone who calls back may reach the wrong
  person with no warning. It can also leave a connected phone with no emergency number.
- A dropped extension that's declared again stays with its old connection, which isn't told, and
  makes and gets calls again. A new owner gets `ERR taken`.
- A phone is sent one `REMOVED` for each drop, with no limit, even if it's backed up.

**Calling for help**
- A phone that's ringing can't dial, so one that's redialed nonstop only gets a dial tone by sending
  `HANGUP` and `DIAL` in one write. A lone desk can't dial out while a call waits for it.
- While a phone's commands are held back, even an emergency number waits until it reads.
- An ordinary call keeps a desk from an emergency call, even if it's only ringing.
- `ANSWER` takes whichever call is ringing, which may be a new one if the last caller just hung up.
- If a desk disconnects after it answers, the call is over, and no other desk is told.
- A call can end with no desk told to call back. There's no `MISSED` after `FAILED offline`, and a
  desk that's backed up never gets its `HOLDING` or `MISSED`. Any caller can back up a slow desk.
- A new plan fails a queued call if it takes away the call's number or its connected desks. Even a
  `LOAD` can do the second, and the administrator just gets `LOADED`.
- Calls aren't saved, so a restart ends them all. Even after an orderly shutdown, the desks may not
  be told who was waiting.
- When thousands of queued callers give up together, other calls wait. That took about a second for
  3,000, and up to 25 seconds for 14,000.

## What's proved
These hold for every plan and every state of the calls, as long as the switch doesn't panic and
Stet's libraries work as they say. The proofs run from a parsed plan or command to the lines that
are queued for each phone. The `_spec` files in src/ and `stet prove --list-claims` have the detail.

To *put a call through* is to ring its phone or first free desk. If that can't be done, the call is
queued or the caller is told why.

- **Numbers.** A site's numbers are just those that the plan's lines give it, and the full numbers.
  Marks don't change which phone a number rings, or when.
- **At once.** A number that no further key could change is put through on its last key. While a
  further key could lead to a number, the phone gets its 4 or 30 seconds.
- **Calling back.** The number in `INCOMING` is no emergency number. If that phone dials it, with
  pauses of under 30 seconds and no change of plan, a call is put through to the caller.
- **Later plans.** After a `LOAD`, each number that rang a phone from a site in the plan still leads
  to that phone, and none becomes hidden or changes between ordinary and emergency. No new plan
  disconnects a phone, or changes a call other than an emergency call that's waiting.
- **Emergency numbers.** Every load checks that none is hidden, and that every site has one if any
  has, and it's proved that no other plan passes. An emergency number is put through on its last
  digit, even from a dropped phone, with pauses of under 30 seconds and no change of plan.
- **Emergency calls.** Until it's answered or given up, a call is ringing a desk or queued, or its
  caller has been sent `FAILED offline`. No desk is free while a call waits for it, and no later
  call gets that desk first. If the caller gives up, the desk that's ringing is sent `MISSED`,
  unless it's backed up or has left the plan.
- **Privacy.** A phone is in one call at most. Once that's answered, a message goes unchanged to the
  other end alone, or is refused if that's backed up. Once an extension is freed, its old connection
  can't act for it or take its lines.
- **Slow phones.** A desk that declines adds nothing for another phone that's backed up, apart from
  one short line that leaves it idle. A limit on all that can wait for a phone isn't proved.
- **Administrators.** Nobody can load a plan or disconnect another phone until a token has been
  accepted. A plan is saved only once it's accepted, and is put in force only once it's saved.

## What's only tested
- Plans and commands are parsed correctly, a plan is refused only when it should be, and `BREAKS`
  and the three reports list the right numbers. The wording of most lines is only tested too.
- A connection runs its commands in order, keeps time, and writes out what's queued, however slowly
  its phone reads. A phone that stops sending or is disconnected leaves when it should.
- A call moves on after 15 seconds. The right desks get `HOLDING` and `MISSED`, once each and with
  the right callback.
- A new plan sends `REMOVED` and loses no queued lines, and a number can be dialed while it loads.
- A load is compared with the plan that it really replaces, even with two at once, and an accepted
  plan survives crashes and disk faults. A wrong token is refused, and a right one is accepted.

The tests in src/scenes/ run the whole switch on a simulated network, with a file for each subject.
src/model.tests and src/switchboard.tests compare generated plans and calls with slow models.
test/run.py runs the built program with the largest plans and thousands of phones. To check it all,
run `stet prove --thorough` and then `stet test --thorough --scripts`.

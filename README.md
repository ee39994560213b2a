# Merged Dialing Plan

A call switch for sites whose extensions clash. Phones connect over TCP, register at a site and send
digits one at a time. The switch decides when a number is complete, applies the site's rules, shows
a caller's number that can be dialed back, and carries a text conversation.

## Running it
Build it with `stet build`, start it, and load a plan. In bash:

    export ADMIN_TOKENS=ann:$(od -An -N16 -tx1 /dev/urandom | tr -d ' ')
    tmp/main --listen 127.0.0.1:7000 --admin 127.0.0.1:7001 --data data &
    sleep 1
    exec 3<> /dev/tcp/127.0.0.1/7001
    { echo "ADMIN ${ADMIN_TOKENS#ann:}"; echo LOAD; cat example.plan; echo END; } >&3
    head -2 <&3

That prints `OK` and `LOADED 1`. The plan is saved in the data folder, and calls aren't. Nothing is
encrypted and phones have no passwords, so keep both ports on a network that you trust.

## Plans
[example.plan](example.plan) uses every kind of line. `#` begins a comment.

| Line | Meaning |
|-|-|
| `site NAME CODE` | Begins a site. Its code is digits that no other site has |
| `extensions 201 202 …` | Declares the site's phones |
| `rule 4XX SITE 2XX` | Dialing 4 and two digits here rings 2 and those digits at SITE. With no Xs, it's a short code |
| `emergency 999 SITE EXTENSION` | Declares an emergency number for this site, or for all if it comes before the first |

- If a number has several meanings, the site's own extension wins, and then the earliest rule.
- An emergency number rings on its last digit, so a longer number that begins with it can't be
  dialed. A plan is refused if a shorter number begins an emergency number, or if the same digits
  lead to another phone.
- Every phone also has a *full number*, `*CODE*EXTENSION*`, which works at every site.
- A caller is shown by the receiving site's shortest number for them that isn't hidden behind a
  shorter one. If there's none, they're shown by their full number.

A plan may have 1 MiB of text, 500 sites, 20,000 extensions, 10,000 rules, and a million numbers
once its rules are applied. A number has up to 16 digits. A million six-digit numbers load in about
a second, and need about 1 GB while one plan replaces another. With 16 digits, allow 5 GB.

## Phones
Each message is a line of UTF-8, of up to 1,024 bytes from a phone. With the example plan:

    riverside's 201 sends    and gets                    general's 201 sends    and gets
    REGISTER riverside 201   REGISTERED riverside/201    REGISTER general 201   REGISTERED general/201
    DIAL                     DIALTONE
    KEY 4                    MORE
    KEY 0                    MORE
    KEY 1                    RINGING general/201                                INCOMING 71201
                             CONNECTED                   ANSWER                 CONNECTED
    SAY Is bed 4 free?       OK                                                 HEARD Is bed 4 free?
                             ENDED                       HANGUP                 OK

A key is a digit, `*`, or `#` to say that the number is finished. Its reply is one of these:

| Reply | Meaning |
|-|-|
| `MORE` | It isn't a number yet. After 30 seconds with no key, dialing fails |
| `WAITING` | It's a number, but a further digit could change it. It's called after 4 seconds, or at `#` |
| `RINGING site/extension` | The call has been put through |
| `FAILED why` | `unknown`, `incomplete`, `offline`, `busy`, or `removed` if the caller has left the plan |

`HANGUP` also stops dialing, or declines a call. A phone that a new plan drops is sent `REMOVED`.

A refused line gets `ERR` and a reason. `register_first`, `no_such_phone`, `taken` and `full` close
the connection. Once a phone has registered, `bad_command`, `too_long`, `not_idle`, `not_dialing`,
`not_ringing`, `not_connected` and `backed_up` leave it and its call as they were.

## Administrators
Begin with `ADMIN token`. ADMIN_TOKENS holds `name:token` pairs, separated by commas.

| Command | Reply |
|-|-|
| `AMBIGUOUS site` | The numbers that have several meanings, or that have to wait for a further digit |
| `HIDDEN site` | The numbers behind a shorter one, either `after a pause` or `always` |
| `UNREACHABLE site` | The phones that only a full number reaches from there, and the rules that lead to no phone |
| `SHOW` | The plan's text |
| `LOAD`, the plan's lines, `END` | `LOADED revision`, `REFUSED line n: why`, or `BREAKS n` and a line for each number that would stop reaching its phone |
| `RENUMBER`, the plan's lines, `END` | The same, but it's allowed to break numbers. Try `LOAD` first, to see which |

The first four reply with `OK n` and n lines, or `ERR no_such_site`. A load may also get
`ERR conflict` if another was accepted meanwhile, `ERR not_saved`, or `ERR maybe_saved`, after which
the same plan should be loaded again. `ERR denied`, `bad_command` and `too_long` close the connection.

## What's proved
These hold for every plan, and are about the functions in src/directory.stet and src/plan.stet.
- Among a site's numbers, dialed keys are judged complete exactly when they're a number and no
  longer number begins with them.
- The caller's number that's chosen for a site leads from that site to the caller, and no earlier
  part of it is a number or a dead end. There's such a number for every phone that can register.
- In a plan that's accepted, each declared emergency number leads to its phone from each of its
  sites, is complete on its last digit, and has no earlier part that's a number. This is checked at
  every load, and the proof is that no plan gets past the check.
- If `LOAD`'s comparison finds nothing broken, every number that reached a phone without being
  hidden still does so under the new plan.

## What's only tested
- Reading a plan, turning its rules into numbers, refusing only the plans that should be, and the
  three reports. Generated plans are compared with a slow model, in src/model.tests.
- That the switchboard acts on those answers: its timers, ringing, and that text goes only to the
  other end of a call. Phones act in random orders, and at the same time.
- Tokens, two loads at once, and that an accepted plan survives crashes and disk faults.
- The largest plan and 200 calls at once, on the built program, in test/run.py.

const clinics = """
  emergency 999 south 100
  site north 1
    extensions 20 201 9991
    rule 8XXX south XXX
    rule 4XX south 2XX
    rule 0 north 201
    rule 2XX south 2XX
    emergency 77 north 20
  site south 2
    extensions 100 201 202 2020
  """

fn phone(site: Str, extension: Str) -> Phone { Phone { site, extension } }

fn problem_with(source: Str) -> Text {
  _ = parse(source) catch invalid { return "{invalid}" }
  "none"
}

// ## Rules

test "each site has its own extensions, prefixes and short codes" {
  plan = parse(clinics)
  expect plan.look_up("south", "201") == :complete(phone("south", "201"))
  expect plan.look_up("north", "8201") == :complete(phone("south", "201"))
  expect plan.look_up("north", "402") == :complete(phone("south", "202"))
  expect plan.look_up("north", "0") == :complete(phone("north", "201"))
  expect plan.look_up("south", each("0", "8")) == :unknown
  expect plan.look_up("west", "2") == :unknown
}

test "a rule gives numbers only to phones that exist, and whose extensions have its length" {
  plan = parse(clinics)
  expect plan.look_up("north", each("83", "82020")) == :unknown
  expect plan.look_up("north", "8202") == :complete(phone("south", "202"))
}

test "an extension wins over a rule, and an earlier rule over a later one" {
  plan = parse(clinics)
  expect plan.look_up("north", "201") == :complete(phone("north", "201"))
  expect plan.look_up("north", "202") == :complete(phone("south", "202"))

  twice = parse("site a 1\nextensions 1 2\nrule 0 a 2\nrule 0 a 1")
  expect twice.look_up("a", "0") == :complete(phone("a", "2"))
}

test "a plan is accepted up to its limit of numbers" {
  written = draft.parse("emergency 9 a 1\nsite a 1\nextensions 1 2\nrule 8X a X")
  _ = Plan(written, number_limit: 5)
  expect Plan(written, number_limit: 4) fails InvalidPlan { line: 4, .. }
}

// ## Emergency numbers

test "an emergency number is complete even if an extension continues it" {
  plan = parse(clinics)
  expect plan.look_up(each("north", "south"), "999") == :complete(phone("south", "100"))
  expect plan.look_up("north", "9991") == :unknown
}

test "a site's own emergency number works only there" {
  plan = parse(clinics)
  expect plan.look_up("north", "77") == :complete(phone("north", "20"))
  expect plan.look_up("south", "77") == :unknown
}

test "a plan that hides an emergency number is refused" {
  (line, hider) = each([
    ("extensions 99", "99, which rings south/99"),
    ("extensions 999", "999, which rings south/999"),
    ("rule 9 north 20", "9, which rings north/20"),
    ("rule 9XX south 2XX\nextensions 299", "999, which rings south/299"),
    ("emergency 99 south 100", "99, which rings south/100"),
  ])
  expect problem_with("{clinics}\n{line}")
    == "line 1: at south, emergency number 999 is hidden by {hider}"
}

expect problem_with("{clinics}\nemergency 9990 south 100")
  == "line 1: at south, emergency number 9990 is hidden by 999, which rings south/100"

expect problem_with("{clinics}\nemergency 999 north 20")
  == "line 11: at south, emergency number 999 is hidden by 999, which rings south/100"

test "a number that leaves the emergency number alone is accepted" {
  line = each("extensions 998", "rule 999 south 100", "emergency 999 south 100")
  expect problem_with("{clinics}\n{line}") == "none"
}

test "two lines that give a site one emergency number need the same desks, in the same order" {
  three = clinics.replace("999 south 100", "999 south 100 north 20 north 201")
  expect problem_with("{three}\nemergency 999 south 100 north 20 north 201") == "none"
  others = each("", "north 20", "north 201 north 20", "north 20 north 201 south 201")
  expect problem_with("{three}\nemergency 999 south 100 {others}")
    == "line 11: at south, emergency number 999 already has a different list of desks"
}

// ## The caller's number

fn shown(plan: Plan, site: Str, caller: Phone) -> Text {
  plan.caller_number(site, caller)?.utf8_lossy() else "nothing"
}

test "a caller is shown by the shortest number that the receiving site has for them" {
  plan = parse(clinics)
  expect shown(plan, "south", phone("south", "201")) == "201"
  expect shown(plan, "north", phone("north", "201")) == "0"
  expect shown(plan, "north", phone("south", "202")) == "402"
}

test "a number that's hidden, or that rings someone else, is never shown" {
  plan = parse(clinics)
  expect shown(plan, "north", phone("south", "201")) == "401"
  expect shown(plan, "south", phone("south", "2020")) == "*2*2020*"
  expect shown(plan, "north", phone("north", "9991")) == "*1*9991*"
}

test "an emergency number is never shown, even if it's also the caller's extension" {
  plan = parse("{clinics}\nemergency 100 south 100")
  expect shown(plan, "north", phone("south", "100")) == "8100"
  expect shown(plan, "south", phone("south", "100")) == "*2*100*"
}

test "a caller whom the site has no number for is shown by their full number" {
  plan = parse(clinics)
  expect shown(plan, "south", phone("north", "20")) == "*1*20*"
  expect plan.look_up("south", "*1*20") == :incomplete
  expect plan.look_up("south", "*1*20*") == :complete(phone("north", "20"))
  expect shown(plan, "south", phone("north", "21")) == "nothing"
}

// How site a shows b/20, if these lines follow a's shortest number for it.
fn shown_after(lines: Str) -> Text {
  plan = parse("site b 2\nextensions 20 21\nsite a 1\nrule 0 b 20\n{lines}")
  shown(plan, "a", phone("b", "20"))
}

test "a caller is shown by the earliest marked rule that leads to them, however long it is" {
  expect shown_after("rule 8XX b XX") == "0"
  expect shown_after("rule 8XX b XX shown") == "820"
  expect shown_after("rule 777 b 20 shown\nrule 6X b 2X shown") == "777"
  expect shown_after("rule 7 b 21 shown\nrule 6X b 2X shown") == "60"
  expect shown_after("rule 7 b 21 shown") == "0"
}

test "a marked rule is passed over if its number wouldn't call back" {
  obstacle = each(
    "extensions 820",
    "rule 820 b 21",
    "rule 82 b 21",
    "rule 82 b 20",
    "emergency 8 b 20",
    "emergency 820 b 20",
  )
  expect shown_after("{obstacle}\nrule 8XX b XX shown") == "0"
  expect shown_after("{obstacle}\nrule 8XX b XX shown\nrule 7XX b XX shown") == "720"
}

test "a marked rule is used if its number has to wait, or loses to one for the same phone" {
  expect shown_after("{each("extensions 8201", "rule 820 b 20")}\nrule 8XX b XX shown") == "820"
}

// ## Changing the plan

const two_sites = "site a 1\nextensions 10\nrule 8XX b XX\nsite b 2\nextensions 20"

fn broken_by(next: Str) -> Text { parse(two_sites).numbers_broken_by(parse(next)).join("; ") }

expect broken_by(two_sites + each("", "\nextensions 21 201", "\nrule 0 b 20", "\nsite c 3")) == ""
expect broken_by("{two_sites}\nextensions 2") == "20 for b/20 at b"
expect broken_by(two_sites.replace("10", "10 820")) == "820 for b/20 at a"
expect broken_by(two_sites.replace("site b 2", "site b 3")) == "*2*20* for b/20 at every site"

expect broken_by("site a 1\nextensions 10")
  == "*2*20* for b/20 at every site; 820 for b/20 at a; every number at b"

test "a hidden number is listed once, unless it still rings its phone when dialed without a pause" {
  before = parse("{two_sites}\nrule 201 a 10\nrule 201 a 10")
  (next, expected) = each([
    ("{two_sites}\nrule 201 a 10", ""),
    ("{two_sites}\nrule 201 a 10\nrule 2011 b 20", ""),
    (two_sites, "201 for a/10 at b"),
    ("{two_sites}\nrule 201 b 20", "201 for a/10 at b"),
    ("{two_sites}\nrule 201 a 10\nemergency 20 b 20", "20 for b/20 at b; 201 for a/10 at b"),
  ])
  expect before.numbers_broken_by(parse(next)).join("; ") == expected
}

test "a number isn't listed for ceasing to be hidden" {
  before = parse("{two_sites}\nrule 3 b 20\nrule 31 a 10")
  expect before.numbers_broken_by(parse("{two_sites}\nrule 31 a 10")) == ["3 for b/20 at b"]
}

test "a hidden number is listed even if its first digits would ring the same phone at once" {
  before = parse("{two_sites}\nrule 201 b 20")
  expect before.numbers_broken_by(parse(two_sites)) == ["201 for b/20 at b"]
}

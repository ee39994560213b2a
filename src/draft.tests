fn problem_with(source: Str) -> Text {
  _ = parse(source) catch invalid { return "{invalid}" }
  "none"
}

test "a plan is read with its comments and forward references" {
  draft = parse("""
    emergency 999 south 100 north 201  # everywhere

    site north 1
      extensions 201 202
      rule 8XX south 1XX
      emergency 2222 north 202
    site south 2
      extensions 100
    """)
  expect draft.emergencies.map(it => "{it.number} {it.desks.value}")
    == ["999 [south/100, north/201]"]
  expect draft.sites.keys() == ["north", "south"]

  north = draft.sites["north"]
  expect north.code == "1" and north.extensions.keys() == ["201", "202"]
  expect north.rules.map(it => "{it.line} {it.dialed} {it.site} {it.target}") == ["5 8XX south 1XX"]
  expect north.emergencies.map(it => "{it.number} {it.phone()}") == ["2222 north/202"]
}

test "a rule is marked just when it ends with the word shown" {
  draft = parse("""
    site shown 1
      rule 1X shown X shown
      rule 2X shown X
      rule 3X shown X # shown
      rule 4 shown 1 shown# a short code
    """)
  expect draft.sites["shown"].rules.map(rule => rule.is_marked) == [true, false, false, true]
}

test "a mistake is reported with its line" {
  (line, problem) = each([
    ("phone 2", "this isn't a site, extensions, rule or emergency line"),
    ("extensions", "this isn't a site, extensions, rule or emergency line"),
    ("site B 2", "a site's name is 1 to 32 of a-z, 0-9 and -"),
    ("site a 2", "there's already a site called a"),
    ("site b 1", "another site has the code 1"),
    ("extensions 2X", "a number is 1 to 16 digits"),
    ("extensions 5 6 5", "this site already has extension 5"),
    ("rule *X a X", "a number is 1 to 16 digits"),
    ("rule 1XXXXXXXXXXXXXXXX a XXXXXXXXXXXXXXXX", "a number is 1 to 16 digits"),
    ("rule X1 a X1", "a pattern's Xs come after its digits"),
    ("rule 8XX a X", "both sides of a rule need the same number of Xs"),
    ("rule 8X b X", "there's no site called b"),
    ("rule 8X b X shown", "there's no site called b"),
    ("rule 8X a X SHOWN", "this isn't a site, extensions, rule or emergency line"),
    ("rule 8X a shown", "a number is 1 to 16 digits"),
    ("emergency 999 a 5", "there's no phone a/5"),
    ("emergency 999 a 1 a 5\nextensions 1", "there's no phone a/5"),
    ("emergency 999 a 1 a 2 a 1", "a/1 is listed twice"),
    ("emergency 999 a 1 a", "each desk needs a site and an extension"),
    ("emergency 999", "this isn't a site, extensions, rule or emergency line"),
  ])
  expect problem_with("site a 1\n{line}") == "line 2: {problem}"
}

expect problem_with("") == "none"

expect problem_with(each("extensions 1", "rule 1 a 1"))
  == "line 1: this has to come after a site line"

expect problem_with("emergency 999 a 5") == "line 1: there's no phone a/5"

fn numbered_lines(count: Size, line: fn(Int) -> Text) -> Text {
  List.filled_by(count, i => line(i)).join("\n")
}

test "sites, extensions and rules are accepted up to their limits" {
  sites = numbered_lines(500, i => "site s{i} {i}")
  expect problem_with(sites) == "none"
  expect problem_with("{sites}\nsite x 500") == "line 501: a plan has at most 500 sites"

  phones = "site a 1\n" + numbered_lines(20_000, i => "extensions {i}")
  expect problem_with("{phones}\nextensions 00")
    == "line 20002: a plan has at most 20000 extensions"

  rules = "site a 1\n" + numbered_lines(10_001, i => "rule {i} a 1")
  expect problem_with(rules) == "line 10002: a plan has at most 10000 rules"
}

test "an emergency number has up to eight desks" {
  eight = "site a 1\nextensions 1 2 3 4 5 6 7 8 9\nemergency 0 a 1 a 2 a 3 a 4 a 5 a 6 a 7 a 8"
  expect problem_with(eight) == "none"
  expect problem_with("{eight} a 9") == "line 3: a number has at most 8 desks"
}

test "any line is read or refused without a panic" (words: List<Text>) {
  keyword = each("site", "extensions", "rule", "emergency")
  _ = problem_with("site a 1\n{keyword} {words.join(" ")}")
}

// Reads the text of a plan. A Draft is what the administrator wrote, before its rules are applied.
import ./names { Digits, Phone, SiteName }
import ./plan_spec

pub const max_sites = 500
pub const max_phones = 20_000
pub const max_rules = 10_000
pub const max_desks = 8

// Digits, and then an X for each digit that may be anything, as in 81XXX.
pub data Pattern { digits: Text, wildcards: Size }

pub Pattern is Shown {
  fn text(self) -> Text { @digits + "X".repeat(@wildcards) }
}

// Dialing `dialed` rings the extension `target` at `site`. The digits under the Xs carry over.
// A rule is marked if its line ends with `shown`.
pub data Rule { line: Int, dialed: Pattern, site: SiteName, target: Pattern, is_marked: Bool }
  where dialed.wildcards == target.wildcards

// The phones that take an emergency number's calls, in order. Its sites and calls share one list.
pub type Desks = Frozen<List<Phone>>

pub data Emergency { line: Int, number: Digits, desks: Desks } where desks.size > 0

// For precedence, reports and comparing plans, the number belongs to its first desk.
pub fn Emergency.phone(self) -> read Phone { @desks[0] }

pub data Site {
  line: Int,
  code: Digits,
  extensions: Set<Digits> = Set(),
  rules: List<Rule> = [],
  emergencies: List<Emergency> = [],
}

pub data Draft {
  emergencies: List<Emergency> = [],  // These apply at every site.
  sites: Map<SiteName, Site> = Map(),
}

pub spec fn Draft.declares(self, phone: Phone) -> Bool {
  @sites.get(phone.site) is some(site) and site.extensions.has(phone.extension)
}

// What's declared for every site also holds at one that isn't in the plan.
pub spec fn Draft.declares_emergency(self, name: SiteName, emergency: Emergency) -> Bool {
  site = @sites.get(name) else return @emergencies.has(emergency)
  (@emergencies + site.emergencies).has(emergency)
}

pub spec fn Draft.full_number_of(self, phone: Phone) -> [u8] {
  if @sites.get(phone.site) is some(site) { names.starred(site.code, phone.extension) } else { [] }
}

pub spec fn Draft.has_distinct_codes(self) -> Bool {
  every name, site in @sites {
    every other_name, other in @sites {
      if site.code == other.code { name == other_name }
    }
  }
}

pub spec fn Draft.has_emergency_phones(self) -> Bool {
  (every emergency in @emergencies { @declares_all(emergency.desks) }) and every _, site in @sites {
    every emergency in site.emergencies { @declares_all(emergency.desks) }
  }
}

pub spec fn Draft.declares_all(self, desks: [Phone]) -> Bool {
  every desk in desks { @declares(desk) }
}

// Why a plan is refused.
pub data InvalidPlan { line: Int, problem: Text }

pub InvalidPlan is Shown {
  fn text(self) -> Text { "line {@line}: {@problem}" }
}

type Parser {
  draft: Draft = Draft {},
  line: Int = 0,
  current_site: SiteName? = none,
  phone_count: Size = 0,
  rule_count: Size = 0,
}

pub fn parse(source: Str) -> Draft {
  claim if succeeds {
    result.has_distinct_codes() and result.has_emergency_phones()
  }

  var parser = Parser {}
  for index, line in source.lines() {
    parser.line = index + 1
    (statement, _comment) = line.cut('#')
    parser.read_statement(statement.words().list())
  }

  check_references(parser.draft)
  take parser.draft
}

fn Parser.invalid(self, problem: Str) -> InvalidPlan { InvalidPlan { line: @line, problem } }

fn Parser.read_statement(edit self, words: [Str]) {
  claim if (old @draft).has_distinct_codes() { @draft.has_distinct_codes() }

  match words {
    [] => {}
    ["site", name, code] => @begin_site(name, code)
    ["extensions", _, ..] => for word in words[1..] { @add_extension(word) }
    ["rule", dialed, site, target] => @add_rule(dialed, site, target, is_marked: false)
    ["rule", dialed, site, target, "shown"] => @add_rule(dialed, site, target, is_marked: true)
    ["emergency", number, _, _, ..] => @add_emergency(number, words[2..])
    else => fail @invalid("this isn't a site, extensions, rule or emergency line")
  }
}

fn Parser.site_name(self, word: Str) -> SiteName {
  SiteName.of(word)
    else fail @invalid("a site's name is 1 to {names.max_name_size} of a-z, 0-9 and -")
}

fn Parser.digits(self, word: Str) -> Digits {
  Digits.of(word) else fail @invalid("a number is 1 to {names.max_digits} digits")
}

fn Parser.pattern(self, word: Str) -> Pattern {
  _ = @digits(word.replace("X", "0"))
  digits = word[..word.bytes.find_or_end('X')]
  wildcards = word.count("X")
  if digits.size + wildcards != word.size { fail @invalid("a pattern's Xs come after its digits") }
  Pattern { digits, wildcards }
}

fn Parser.site_to_edit(edit self) -> edit Site fails InvalidPlan {
  name = @current_site else fail @invalid("this has to come after a site line")
  edit site = @draft.sites.get(name) else panic("the current site has been added")
  site
}

fn Parser.begin_site(edit self, name_word: Str, code_word: Str) {
  name = @site_name(name_word)
  code = @digits(code_word)
  if @draft.sites.has(name) { fail @invalid("there's already a site called {name}") }
  if @draft.sites.any((_, site) => site.code == code) {
    fail @invalid("another site has the code {code}")
  }

  if @draft.sites.size == max_sites { fail @invalid("a plan has at most {max_sites} sites") }
  @draft.sites[name] = Site { line: @line, code }
  @current_site = name
}

fn Parser.add_extension(edit self, word: Str) {
  extension = @digits(word)
  if @phone_count == max_phones { fail @invalid("a plan has at most {max_phones} extensions") }
  is_new = @site_to_edit().extensions.add(extension)
  if not is_new { fail @invalid("this site already has extension {extension}") }
  @phone_count += 1
}

fn Parser.add_rule(edit self, dialed_word: Str, site_word: Str, target_word: Str, is_marked: Bool) {
  dialed = @pattern(dialed_word)
  site = @site_name(site_word)
  target = @pattern(target_word)
  if dialed.wildcards != target.wildcards {
    fail @invalid("both sides of a rule need the same number of Xs")
  }

  if @rule_count == max_rules { fail @invalid("a plan has at most {max_rules} rules") }
  rule = Rule { line: @line, dialed, site, target, is_marked }
  @site_to_edit().rules.push(rule)
  @rule_count += 1
}

fn Parser.desks(self, words: [Str]) -> Desks {
  var desks = List<Phone>()
  for pair in words.chunks(2) {
    [site, extension] = pair else fail @invalid("each desk needs a site and an extension")
    desk = Phone { site: @site_name(site), extension: @digits(extension) }
    if desks.has(desk) { fail @invalid("{desk} is listed twice") }
    if desks.size == max_desks { fail @invalid("a number has at most {max_desks} desks") }
    desks.push(desk)
  }

  Frozen.of(desks)
}

fn Parser.add_emergency(edit self, number: Str, desk_words: [Str]) {
  desks = @desks(desk_words)
  emergency = Emergency { line: @line, number: @digits(number), desks }
  if @current_site is none {
    @draft.emergencies.push(emergency)
  } else {
    @site_to_edit().emergencies.push(emergency)
  }
}

// A line may name a site that comes later, so this waits until all of them have been read.
fn check_references(draft: Draft) {
  claim if succeeds { draft.has_emergency_phones() }

  for emergency in draft.emergencies { check_desks(draft, emergency) }
  for _, site in draft.sites {
    for emergency in site.emergencies { check_desks(draft, emergency) }
    for rule in site.rules {
      if not draft.sites.has(rule.site) {
        fail InvalidPlan { line: rule.line, problem: "there's no site called {rule.site}" }
      }
    }
  }
}

fn check_desks(draft: Draft, emergency: Emergency) {
  claim if succeeds { draft.declares_all(emergency.desks) }

  for desk in emergency.desks {
    if not (draft.sites.get(desk.site) is some(site) and site.extensions.has(desk.extension)) {
      fail InvalidPlan { line: emergency.line, problem: "there's no phone {desk}" }
    }
  }
}

// This isn't part of `parse`, since a plan that was saved without this check still has to start.
pub fn check_every_site_has_help(draft: Draft) {
  claim succeeds == plan_spec.leaves_no_site_without_help(draft)

  if not draft.emergencies.is_empty() { return }
  if draft.sites.all((_, site) => site.emergencies.is_empty()) { return }
  prove any name, site in draft.sites {
    site.emergencies.first() is some(emergency) and draft.declares_emergency(name, emergency)
  }

  for name, site in draft.sites {
    if site.emergencies.is_empty() {
      problem = "{name} has no emergency number, though another site has one"
      fail InvalidPlan { line: site.line, problem }
    }
  }
}

// Compares small generated plans with a slow model, which matches each pattern as it's dialed.
import ./directory { Verdict }
import ./names { Phone }
import ./plan { Plan }
import ./reports { Question }

// With two sites and three digits, numbers often clash.
type Place = a | b
type Digit = Int where 1 <= it <= 3
data Number { first: Digit, second: Digit?, third: Digit? }

type Statement =
  | extension(at: Place, Number)
  | prefix(at: Place, Digit?, to: Place, added: Digit?, wildcards: Digit, is_marked: Bool)
  | short_code(at: Place, Number, to: Place, Number, is_marked: Bool)
  | desk_code(at: Place, Number, to: Place, is_marked: Bool)

// It rings a site's desk, which is extension 0, and perhaps the other site's too. With no place,
// it's for both sites.
data Emergency { at: Place?, number: Number, desk: Place, has_second_desk: Bool }
type Emergencies = List<Emergency> where it.size <= 4

table Codes     | a: Str | b: Str {
  a_begins_b    | "1"    | "12"
  b_begins_a    | "11"   | "1"
  same_as_value | "1"    | "01"
  apart         | "0"    | "1"
}

data Sample { codes: Codes, statements: List<Statement>, emergencies: Emergencies }

data Rule { dialed: Text, to: Place, target: Text, is_marked: Bool }

fn digit_text(digit: Digit?) -> Text {
  if digit is some(it) { "{it}" } else { "" }
}

fn Number.text(self) -> Text { "{@first}{digit_text(@second)}{digit_text(@third)}" }

fn Emergency.desks(self) -> List<Phone> {
  others = Place.all.filter(place => @has_second_desk and place != @desk)
  ([@desk] + others).map(place => Phone { site: place.name, extension: "0" })
}

fn Emergency.line(self) -> Text {
  "emergency {@number.text()} {@desks().map(desk => "{desk.site} {desk.extension}").join(" ")}"
}

fn Sample.code(self, place: Place) -> Str {
  if place is :a { @codes.a } else { @codes.b }
}

fn Sample.extensions(self, place: Place) -> List<Text> {
  var found: List<Text> = ["0"]
  for statement in @statements {
    if statement is :extension(at, number) and at == place { found.push_unique(number.text()) }
  }

  found
}

fn Sample.rules(self, place: Place) -> List<Rule> {
  @statements.filter_map(statement => match statement {
    :prefix(at, digit, to, added, wildcards, is_marked) if at == place => {
      xs = "X".repeat(wildcards)
      Rule { dialed: digit_text(digit) + xs, to, target: digit_text(added) + xs, is_marked }
    }
    :short_code(at, code, to, target, is_marked) if at == place => {
      Rule { dialed: code.text(), to, target: target.text(), is_marked }
    }
    :desk_code(at, code, to, is_marked) if at == place => {
      Rule { dialed: code.text(), to, target: "0", is_marked }
    }
    else => none
  })
}

fn Sample.emergency_lines(self, place: Place?) -> List<Text> {
  @emergencies.filter(emergency => emergency.at == place).map(emergency => emergency.line())
}

fn Sample.site_line(self, place: Place) -> Text { "site {place.name} {@code(place)}" }

fn Sample.lines(self) -> List<Text> {
  var lines = @emergency_lines(none)
  for place in Place.all {
    lines.push(@site_line(place))
    for rule in @rules(place) {
      mark = if rule.is_marked { " shown" } else { "" }
      lines.push("rule {rule.dialed} {rule.to.name} {rule.target}{mark}")
    }

    for extension in @extensions(place) { lines.push("extensions {extension}") }
    lines.append(@emergency_lines(place))
  }

  lines
}

// ## The model

// Each emergency number that applies at a place, and its phone.
fn Sample.emergencies_at(self, place: Place) -> List<(Text, Phone)> {
  @emergencies.filter(emergency => (emergency.at else place) == place).map(emergency => {
    (emergency.number.text(), Phone { site: emergency.desk.name, extension: "0" })
  })
}

fn Sample.is_emergency(self, place: Place, digits: Str) -> Bool {
  @emergencies_at(place).any(((number, _)) => number == digits)
}

fn Sample.apply(self, rule: Rule, digits: Str) -> Phone? {
  fixed = rule.dialed.replace("X", "")
  if rule.dialed.size != digits.size or not digits.starts_with(fixed) { return none }
  extension = rule.target.replace("X", "") + digits[fixed.size..]
  if @extensions(rule.to).has(extension) { Phone { site: rule.to.name, extension } } else { none }
}

// For each run of digits, every phone that the plan gives it to, with the one that wins first.
fn Sample.meanings(self, place: Place) -> Map<Text, List<Phone>> {
  var meanings = Map<Text, List<Phone>>()
  for extension in @extensions(place) {
    meanings[extension] = [Phone { site: place.name, extension }]
  }

  for rule in @rules(place) {
    for digits in candidates {
      phone = @apply(rule, digits) else continue
      meanings.get_or_insert(digits, []).push_unique(phone)
    }
  }

  for (number, desk) in @emergencies_at(place) {
    meanings.get_or_insert(number, []).push_unique(desk)
  }

  meanings
}

fn is_longer(number: Str, start: Str) -> Bool { number != start and number.starts_with(start) }

// Everything that could be a site's own number in a sample.
fn all_digits() -> List<Text> {
  var all: List<Text> = ["1", "2", "3"]
  for at in 0..3 + 9 + 27 {
    for digit in 1..=3 { all.push("{all[at]}{digit}") }
  }

  all + ["0", "10", "20", "30"]
}

const candidates = all_digits()

fn Sample.hides_emergency(self, place: Place) -> Bool {
  meanings = @meanings(place)
  @emergencies_at(place).any(((emergency, desk)) => {
    meanings[emergency][0] != desk or meanings.any((number, _) => is_longer(emergency, number))
  })
}

// The lists of desks that a place's lines give to `digits`.
fn Sample.desk_lists(self, place: Place, digits: Str) -> List<List<Phone>> {
  var lists = List<List<Phone>>()
  for emergency in @emergencies {
    if (emergency.at else place) == place and emergency.number.text() == digits {
      lists.push_unique(emergency.desks())
    }
  }

  lists
}

fn Sample.has_rival_lists(self, place: Place) -> Bool {
  @emergencies_at(place).any(((number, _)) => @desk_lists(place, number).size > 1)
}

// The numbers that can be finished, and the phone that each one rings.
fn Sample.numbers(self, place: Place) -> Map<Text, Phone> {
  var numbers = Map<Text, Phone>()
  for digits, phones in @meanings(place) {
    is_cut_off = @emergencies_at(place).any(((emergency, _)) => is_longer(digits, emergency))
    if not is_cut_off { numbers[digits] = phones[0] }
  }

  numbers
}

fn Sample.full_numbers(self) -> Map<Text, Phone> {
  var numbers = Map<Text, Phone>()
  for place in Place.all {
    for extension in @extensions(place) {
      numbers["*{@code(place)}*{extension}*"] = Phone { site: place.name, extension }
    }
  }

  numbers
}

fn verdict(numbers: Map<Text, Phone>, keys: Str) -> Verdict {
  can_change = numbers.any((number, _) => is_longer(number, keys))
  match numbers.get(keys) {
    some(phone) => if can_change { :extendable(phone) } else { :complete(phone) }
    none => if can_change { :incomplete } else { :unknown }
  }
}

fn hider(numbers: Map<Text, Phone>, digits: Str) -> Text? {
  numbers.keys().filter(number => is_longer(digits, number)).min_by(number => number.size)
}

// ## The comparison

fn compare_numbers(sample: Sample, real: Plan, place: Place) {
  numbers = sample.numbers(place)
  for digits in candidates {
    expect real.look_up(place.name, digits) == verdict(numbers, digits)
    desks = sample.desk_lists(place, digits).first() else []
    expect real.desks(place.name, copy digits.bytes).value == desks
  }
}

// Tries each site's code with every site's extensions, a key at a time and then a key too far.
fn compare_full_numbers(sample: Sample, real: Plan, place: Place) {
  numbers = sample.full_numbers()
  for _, phone in numbers {
    expect real.has_phone(phone)
    for other in Place.all {
      keys = "*{sample.code(other)}*{phone.extension}*1"
      for size in 1..=keys.size {
        expect real.look_up(place.name, keys[..size]) == verdict(numbers, keys[..size])
      }
    }
  }
}

// A site that isn't in the plan has only the emergency numbers that are for every site.
fn compare_dropped_site(sample: Sample, real: Plan) {
  numbers = Map.of(sample.emergencies.filter(it => it.at is none), emergency => {
    (emergency.number.text(), Phone { site: emergency.desk.name, extension: "0" })
  })

  for keys in candidates + ["*"] {
    expect real.look_up("gone", keys) == verdict(numbers, keys)
    expect real.is_emergency_number("gone", copy keys.bytes) == numbers.has(keys)
  }
}

fn compare_caller_numbers(sample: Sample, real: Plan, unmarked: Plan, place: Place) {
  numbers = sample.numbers(place)
  for full_number, phone in sample.full_numbers() {
    shown = real.caller_number(place.name, phone) else panic("there's no number to show")
    usable = numbers.keys().filter(it => {
      numbers[it] == phone and hider(numbers, it) is none and not sample.is_emergency(place, it)
    })

    usual = unmarked.caller_number(place.name, phone) else panic("there's no number to show")

    // They're in order of precedence, so the first of the shortest wins.
    if usable.min_by(number => number.size) is some(shortest) {
      expect usual == shortest
    } else {
      expect usual == full_number
    }

    marked = sample.rules(place)
      .filter(rule => rule.is_marked)
      .flat_map(rule => usable.filter(number => sample.apply(rule, number) == phone))
    expect shown.utf8_lossy() == (marked.first() else usual.utf8_lossy())
  }
}

// LOAD may add or remove the marks, and they change no report.
fn compare_with_unmarked(real: Plan, unmarked: Plan) {
  expect real.numbers_broken_by(unmarked) == [] and unmarked.numbers_broken_by(real) == []
  for place in Place.all {
    for question in Question.all {
      expect report(real, place, question) == report(unmarked, place, question)
    }
  }
}

fn report(real: Plan, place: Place, question: Question) -> List<Text> {
  reports.answer(real, place.name, question) else panic("the site exists")
}

fn compare_ambiguous(sample: Sample, real: Plan, place: Place) {
  (numbers, meanings) = (sample.numbers(place), sample.meanings(place))
  lines = report(real, place, :ambiguous)
  var expected = List<Text>()
  for number, phone in numbers {
    for loser in meanings[number][1..] { expected.push("{number} rings {phone} and not {loser}") }

    // Any of the longer numbers will do as the example.
    choices = numbers.keys()
      .filter(longer => is_longer(longer, number))
      .map(longer => "{number} rings {phone} after waiting for {longer}")
    if not choices.is_empty() {
      expected.push(choices.first_where(it => lines.has(it)) else choices[0])
    }
  }

  expect lines == expected.sorted()
}

fn compare_hidden(sample: Sample, real: Plan, place: Place) {
  numbers = sample.numbers(place)
  var expected = List<Text>()
  for digits, phones in sample.meanings(place) {
    shorter = hider(numbers, digits) else continue
    if numbers.has(digits) {
      expected.push("{digits} for {phones[0]} is behind {shorter} after a pause")
    } else {
      for phone in phones {
        expected.push("{digits} for {phone} is behind {shorter} always")
      }
    }
  }

  expect report(real, place, :hidden) == expected.sorted()
}

fn compare_unreachable(sample: Sample, real: Plan, place: Place) {
  reachable = sample.numbers(place).values()
  var expected = List<Text>()
  for number, phone in sample.full_numbers() {
    if not reachable.has(phone) { expected.push("{phone} has no number but {number}") }
  }

  // A site's rules come straight after its own line, and lines are counted from 1.
  site_index = sample.lines().find(sample.site_line(place)) else panic("the site has a line")
  for index, rule in sample.rules(place) {
    if candidates.all(digits => sample.apply(rule, digits) is none) {
      expected.push("{rule.dialed} on line {site_index + index + 2} leads to no phone")
    }
  }

  expect report(real, place, :unreachable) == expected.sorted()
}

// Returns whether the plan was accepted.
fn compare(sample: Sample) -> Bool {
  is_harmful = Place.all.any(place => sample.hides_emergency(place))
  has_rival_lists = Place.all.any(place => sample.has_rival_lists(place))
  real = plan.parse(sample.lines().join("\n")) catch invalid {
    expect (is_harmful and invalid.problem.contains("is hidden by"))
      or (has_rival_lists and invalid.problem.contains("different list of desks"))
    return false
  }

  expect not is_harmful and not has_rival_lists
  unmarked = plan.parse(sample.lines().join("\n").replace(" shown", ""))
  compare_with_unmarked(real, unmarked)
  compare_dropped_site(sample, real)
  for place in Place.all {
    compare_numbers(sample, real, place)
    compare_full_numbers(sample, real, place)
    compare_caller_numbers(sample, real, unmarked, place)
    compare_ambiguous(sample, real, place)
    compare_hidden(sample, real, place)
    compare_unreachable(sample, real, place)
  }

  true
}

test "a plan's refusal, numbers, caller numbers and reports agree with the model" (sample: Sample) {
  set_time_limit(120s)

  // Most plans with several emergency numbers hide one, so add each only if the plan can take it.
  var accepted = Sample { ..sample, emergencies: [] }
  expect compare(accepted)
  for emergency in sample.emergencies {
    larger = Sample { ..accepted, emergencies: accepted.emergencies + [emergency] }
    if compare(larger) { accepted = larger }
  }
}

test "a rule that loses to one for the desk doesn't hide an emergency number" {
  number = Number { first: 1, second: none, third: none }
  expect compare(Sample {
    codes: :apart,
    statements: [:desk_code(:b, number, :b, false), :desk_code(:b, number, :a, false)],
    emergencies: [Emergency { at: none, number, desk: :b, has_second_desk: false }],
  })
}

// ## Changing the plan

// The phone that rings when `number` is dialed a key at a time, with or without long pauses.
fn rung_by(numbers: Map<Text, Phone>, number: Str, has_pauses: Bool) -> Phone? {
  for size in 1..number.size {
    match verdict(numbers, number[..size]) {
      :incomplete => {}
      :extendable(_) if not has_pauses => {}
      :extendable(_) | :complete(_) | :unknown => return none
    }
  }

  numbers.get(number)
}

fn broken_numbers(
  before: Map<Text, Phone>,
  after: Map<Text, Phone>,
  place: Str,
  changes_kind: fn(Str) -> Bool,
) -> List<Text> {
  before.filter_map((number, phone) => {
    is_broken = changes_kind(number) or [false, true].any(has_pauses => {
      rung_by(before, number, has_pauses) == phone and rung_by(after, number, has_pauses) != phone
    })

    if is_broken { "{number} for {phone} at {place}" } else { none }
  })
}

fn compare_change(before: Sample, after: Sample) {
  if Place.all.any(place => before.hides_emergency(place) or after.hides_emergency(place)) {
    return
  }

  var expected =
    broken_numbers(before.full_numbers(), after.full_numbers(), "every site", _ => false)
  for place in Place.all {
    expected.append(
      broken_numbers(before.numbers(place), after.numbers(place), place.name, number => {
        before.is_emergency(place, number) != after.is_emergency(place, number)
      })
    )
  }

  (current, next) = (plan.parse(before.lines().join("\n")), plan.parse(after.lines().join("\n")))
  expect current.numbers_broken_by(next).sorted() == expected.sorted()
}

test "a change of plan lists just the numbers that would stop ringing their phones" (
  sample: Sample,
  added: Statement,
) {
  set_time_limit(120s)
  plain = Sample { ..sample, emergencies: [] }
  for other in [
    Sample { ..plain, statements: [added] + sample.statements },
    Sample { ..plain, statements: sample.statements.reversed() },
    Sample { ..plain, statements: copy sample.statements[..sample.statements.size / 2] },
    Sample { ..plain, emergencies: copy sample.emergencies.first_items(1) },
  ] {
    compare_change(plain, other)
    compare_change(other, plain)
  }

  // Random lines seldom give an emergency number's digits to the same phone.
  for emergency in sample.emergencies.first_items(1) {
    with_help = Sample { ..plain, emergencies: [emergency] }
    codes =
      Place.all.map(place => Statement.desk_code(place, emergency.number, emergency.desk, false))
    with_codes = Sample { ..plain, statements: codes + sample.statements }
    compare_change(with_help, with_codes)
    compare_change(with_codes, with_help)
  }
}

// Compares small generated plans with a slow model, which matches each pattern as it's dialed.
import ./directory { Verdict }
import ./names { Phone }
import ./plan { Plan }
import ./reports { Question }

// With two sites and three digits, numbers often clash.
type Place = a | b
type Digit = Int where 1 <= it <= 3
data Number { first: Digit, second: Digit?, third: Digit? }

type Statement =
  | extension(at: Place, Number)
  | prefix(at: Place, Digit?, to: Place, added: Digit?, wildcards: Digit)
  | short_code(at: Place, Number, to: Place, Number)

// It rings the desk, which every generated plan has. With no place, it's for both sites.
data Emergency { at: Place?, number: Number }

data Sample { statements: List<Statement>, emergency: Emergency? }

const desk = Phone { site: "b", extension: "0" }

fn digit_text(digit: Digit?) -> Text {
  if digit is some(it) { "{it}" } else { "" }
}

fn Number.text(self) -> Text { "{@first}{digit_text(@second)}{digit_text(@third)}" }

fn Sample.extensions(self, place: Place) -> List<Text> {
  var found: List<Text> = if place is :b { ["0"] } else { [] }
  for statement in @statements {
    if statement is :extension(at, number) and at == place { found.push_unique(number.text()) }
  }

  found
}

// Each rule as it's written: what's dialed, the site and the extension.
fn Sample.rules(self, place: Place) -> List<(Text, Place, Text)> {
  @statements.filter_map(statement => match statement {
    :prefix(at, digit, to, added, wildcards) if at == place => {
      (digit_text(digit) + "X".repeat(wildcards), to, digit_text(added) + "X".repeat(wildcards))
    }
    :short_code(at, code, to, target) if at == place => (code.text(), to, target.text())
    else => none
  })
}

fn Sample.source(self) -> Text {
  var source = ""
  if @emergency is some(it) and it.at is none { source.add("emergency {it.number.text()} b 0\n") }
  for place in Place.all {
    source.add("site {place.name} {Int(place)}\n")
    for extension in @extensions(place) { source.add("extensions {extension}\n") }
    for (dialed, to, target) in @rules(place) { source.add("rule {dialed} {to.name} {target}\n") }
    if @emergency is some(it) and it.at == place {
      source.add("emergency {it.number.text()} b 0\n")
    }
  }

  source
}

// ## The model

fn Sample.emergency_at(self, place: Place) -> Text? {
  emergency = try @emergency
  if (emergency.at else place) == place { emergency.number.text() } else { none }
}

// Every phone that the plan gives these digits to, with the one that wins first.
fn Sample.meanings(self, place: Place, digits: Str) -> List<Phone> {
  var found = List<Phone>()
  if @extensions(place).has(digits) { found.push(Phone { site: place.name, extension: digits }) }
  for (dialed, to, target) in @rules(place) {
    fixed = dialed.replace("X", "")
    if dialed.size != digits.size or not digits.starts_with(fixed) { continue }
    extension = target.replace("X", "") + digits[fixed.size..]
    if @extensions(to).has(extension) { found.push_unique(Phone { site: to.name, extension }) }
  }

  if @emergency_at(place) == digits { found.push_unique(desk) }
  found
}

fn is_longer(number: Str, start: Str) -> Bool { number != start and number.starts_with(start) }

// Everything that could be a number in a sample.
fn all_digits() -> List<Text> {
  var all: List<Text> = ["1", "2", "3"]
  for at in 0..3 + 9 + 27 {
    for digit in 1..=3 { all.push("{all[at]}{digit}") }
  }

  all + ["0", "10", "20", "30"]
}

const candidates = all_digits()

fn Sample.hides_emergency(self, place: Place) -> Bool {
  emergency = @emergency_at(place) else return false
  @meanings(place, emergency).size > 1
    or candidates.any(digits => is_longer(emergency, digits) and @meanings(place, digits).size > 0)
}

// The numbers that can be finished, and the phone that each one rings.
fn Sample.numbers(self, place: Place) -> Map<Text, Phone> {
  var numbers = Map<Text, Phone>()
  for digits in candidates {
    is_cut_off = @emergency_at(place) is some(emergency) and is_longer(digits, emergency)
    if not is_cut_off and @meanings(place, digits).first() is some(phone) {
      numbers[digits] = phone
    }
  }

  numbers
}

// ## The comparison

// The first word of each line in a report, which is the number or the phone that it's about.
fn subjects(real: Plan, place: Place, question: Question) -> Set<Text> {
  lines = reports.answer(real, place.name, question) else panic("the site exists")
  Set.of(lines.filter(line => not line.contains(" on line ")).map(line => Text(line.cut(' ').0)))
}

fn compare_site(sample: Sample, real: Plan, place: Place) {
  numbers = sample.numbers(place)
  var ambiguous = Set<Text>(), hidden = Set<Text>(), unreachable = Set<Text>()
  for digits in candidates {
    can_change = numbers.any((number, _) => is_longer(number, digits))
    expected: Verdict = match numbers.get(digits) {
      some(phone) => if can_change { :extendable(phone) } else { :complete(phone) }
      none => if can_change { :incomplete } else { :unknown }
    }

    expect real.look_up(place.name, digits) == expected

    meaning_count = sample.meanings(place, digits).size
    if numbers.has(digits) and (can_change or meaning_count > 1) { ambiguous.add(digits) }
    if meaning_count > 0 and numbers.any((number, _) => is_longer(digits, number)) {
      hidden.add(digits)
    }
  }

  for other in Place.all {
    for extension in sample.extensions(other) {
      phone = Phone { site: other.name, extension }
      if not numbers.values().has(phone) { unreachable.add("{phone}") }

      shown = real.caller_number(place.name, phone) else panic("there's no number to show")
      usable = numbers.keys().filter(number => numbers[number] == phone and not hidden.has(number))
      if usable.map(number => number.size).min() is some(shortest) {
        expect usable.has(shown.utf8_lossy()) and shown.size == shortest
      } else {
        expect shown == "*{Int(other)}*{extension}*"
      }
    }
  }

  expect subjects(real, place, :ambiguous) == ambiguous
  expect subjects(real, place, :hidden) == hidden
  expect subjects(real, place, :unreachable) == unreachable
}

test "a plan's refusal, numbers, caller numbers and reports agree with the model" (sample: Sample) {
  set_time_limit(120s)
  is_harmful = Place.all.any(place => sample.hides_emergency(place))
  real = plan.parse(sample.source()) catch invalid {
    expect is_harmful and invalid.problem.contains("is hidden by")
    return
  }

  expect not is_harmful
  for place in Place.all { compare_site(sample, real, place) }
}

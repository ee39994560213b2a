// Applies one site's rules, to work out every number that can be dialed there.
import ./directory { Directory, Keys }
import ./draft { Desks, Draft, Emergency, InvalidPlan, Rule }
import ./names { Digits, Phone, SiteName }
import ./plan_spec

// One meaning that the plan gives a number.
pub data Meaning { number: Digits, phone: Phone }

// The phone of the first meaning that `number` has.
pub spec fn winner(meanings: [Meaning], number: [u8]) -> Phone? {
  meanings.first_where(meaning => meaning.number == number)?.phone
}

pub type Numbering {
  pub readonly directory: Directory,
  // The meanings that lost to an earlier one for the same number, or to a shorter emergency number.
  pub readonly overruled: List<Meaning>,
}
  claim every number, _ in @directory.numbers {
    number.size > 0 and every key in number { key.is_digit() }
  }

pub fn Numbering.empty() -> Numbering { Numbering { directory: Directory(Map()), overruled: [] } }

// Returns the numbers that a rule gives to phones that exist.
pub fn meanings_of_rule(plan: Draft, rule: Rule) -> List<Meaning> {
  claim every number: Keys {
    winner(result, number) == plan_spec.by_rule(plan, rule, number)
  }

  claim every meaning in result {
    plan_spec.by_rule(plan, rule, meaning.number) == meaning.phone
  }

  var meanings = List<Meaning>()
  for extension in plan.sites[rule.site].extensions {
    if extension.size != rule.target.digits.size + rule.target.wildcards { continue }
    carried = extension.strip_prefix(rule.target.digits) else continue
    phone = Phone { site: rule.site, extension }
    meanings.push(Meaning { number: rule.dialed.digits + carried, phone })
  }

  meanings
}

// The first meaning of a number wins, so `meanings` has to be in order of precedence.
pub fn Numbering.new(meanings: [Meaning], emergencies: [Emergency]) -> Numbering {
  claim if succeeds {
    every emergency in emergencies {
      result.directory.rings_at_once(emergency.number, emergency.phone())
        and result.directory.emergency_numbers.get(emergency.number) == emergency.desks
    }
  }

  claim if succeeds {
    every number: Keys {
      result.directory.numbers.get(number)
        == if plan_spec.is_cut_off(emergencies, number) {
          none
        } else {
          winner(meanings, number) else plan_spec.emergency_phone(emergencies, number)
        }
    }
  }

  claim if succeeds {
    every number: Keys {
      result.directory.emergency_numbers.has(number)
        == any emergency in emergencies { emergency.number == number }
    }
  }

  emergency_numbers = list_desks(emergencies)
  var numbers = Map<Keys, Phone>(), overruled = List<Meaning>()
  for at, meaning in meanings {
    invariant every number: Keys {
      numbers.get(number)
        == if plan_spec.is_cut_off(emergencies, number) {
          none
        } else {
          winner(meanings[..at], number)
        }
    }

    // An emergency call doesn't wait for more digits, so a longer number can never be finished.
    is_used = not continues_any(meaning.number, emergency_numbers)
      and numbers.get_or_insert(meaning.number, meaning.phone) == meaning.phone
    if not is_used { overruled.push(meaning) }
  }

  add_emergencies(edit numbers, emergencies)

  directory = Directory(numbers, emergency_numbers)
  for emergency in emergencies {
    if not directory.rings_at_once(emergency.number, emergency.phone()) {
      fail hidden_emergency(directory, emergency)
    }

    if directory.emergency_numbers[emergency.number] != emergency.desks {
      problem = "emergency number {emergency.number} already has a different list of desks"
      fail InvalidPlan { line: emergency.line, problem }
    }
  }

  Numbering { directory, overruled }
}

// Gives each number the desks of its first line.
fn list_desks(emergencies: [Emergency]) -> Map<Keys, Desks> {
  claim every number: Keys {
    result.has(number) == any emergency in emergencies { emergency.number == number }
  }

  var desks = Map<Keys, Desks>()
  for emergency in emergencies { _ = desks.get_or_insert(emergency.number, emergency.desks) }
  desks
}

fn add_emergencies(edit numbers: Map<Keys, Phone>, emergencies: [Emergency]) {
  claim every number: Keys {
    numbers.get(number)
      == ((old numbers).get(number) else plan_spec.emergency_phone(emergencies, number))
  }

  for at, emergency in emergencies {
    invariant every number: Keys {
      numbers.get(number)
        == ((old numbers).get(number) else plan_spec.emergency_phone(emergencies[..at], number))
    }

    _ = numbers.get_or_insert(emergency.number, emergency.phone())
  }
}

fn continues_any(number: [u8], starts: Map<Keys, Desks>) -> Bool {
  claim result == any start, _ in starts { directory.continues(number, start) }

  for size in 0..number.size {
    if starts.has(number[..size]) { return true }
  }

  false
}

fn hidden_emergency(numbers: Directory, emergency: Emergency) -> InvalidPlan {
  number = copy emergency.number.bytes
  (hidden, hider) = if numbers.hider_of(number) is some(shorter) {
    (number, shorter)
  } else if numbers.continuations.get(number) is some(longer_emergency) {
    (copy longer_emergency, number)
  } else {
    (number, number)  // The same digits lead to another phone.
  }

  problem = "emergency number {hidden.utf8_lossy()} is hidden by {hider.utf8_lossy()}, "
    + "which rings {numbers.numbers[hider]}"
  InvalidPlan { line: emergency.line, problem }
}

// Applies one site's rules, to work out every number that can be dialed there.
import ./directory { Directory, Keys }
import ./draft { Draft, Emergency, InvalidPlan, Rule }
import ./names { Digits, Phone, SiteName }

// One meaning that the plan gives a number.
pub data Meaning { number: Digits, phone: Phone }

pub type Numbering {
  pub readonly directory: Directory,
  // The meanings that lost to an earlier one for the same number, or to a shorter emergency number.
  pub readonly overruled: List<Meaning>,
}
  claim every number, _ in @directory.numbers {
    number.size > 0 and not names.is_full_number(number)
  }

// Returns the numbers that a rule gives to phones that exist.
pub fn meanings_of_rule(plan: Draft, rule: Rule) -> List<Meaning> {
  var meanings = List<Meaning>()
  for extension in plan.sites[rule.site].extensions {
    if extension.size != rule.target.digits.size + rule.target.wildcards { continue }
    carried = extension.strip_prefix(rule.target.digits) else continue
    phone = Phone { site: rule.site, extension }
    meanings.push(Meaning { number: rule.dialed.digits + carried, phone })
  }

  meanings
}

// The first meaning of a number wins, so `meanings` has to be in order of precedence.
pub fn Numbering.new(meanings: [Meaning], emergencies: [Emergency]) -> Numbering {
  claim if succeeds {
    every emergency in emergencies {
      result.directory.rings_at_once(emergency.number, emergency.phone)
    }
  }

  emergency_numbers = Set.of(emergencies.map(emergency => emergency.number))
  var numbers = Map<Keys, Phone>(), overruled = List<Meaning>()
  for meaning in meanings {
    // An emergency call doesn't wait for more digits, so a longer number can never be finished.
    is_used = not continues_any(meaning.number, emergency_numbers)
      and numbers.get_or_insert(meaning.number, meaning.phone) == meaning.phone
    if not is_used { overruled.push(meaning) }
  }

  for emergency in emergencies { _ = numbers.get_or_insert(emergency.number, emergency.phone) }

  directory = Directory(numbers)
  for emergency in emergencies {
    if not directory.rings_at_once(emergency.number, emergency.phone) {
      fail hidden_emergency(directory, emergency)
    }
  }

  Numbering { directory, overruled }
}

fn continues_any(number: Digits, starts: Set<Digits>) -> Bool {
  for size in 1..number.size {
    if starts.has(number[..size]) { return true }
  }

  false
}

fn hidden_emergency(numbers: Directory, emergency: Emergency) -> InvalidPlan {
  number = copy emergency.number.bytes
  (hidden, hider) = if numbers.hider_of(number) is some(shorter) {
    (number, shorter)
  } else if numbers.continuations.get(number) is some(longer_emergency) {
    (copy longer_emergency, number)
  } else {
    (number, number)  // The same digits lead to another phone.
  }

  problem = "emergency number {hidden.utf8_lossy()} is hidden by {hider.utf8_lossy()}, "
    + "which rings {numbers.numbers[hider]}"
  InvalidPlan { line: emergency.line, problem }
}

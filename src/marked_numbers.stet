// Works out which callers a site shows by a rule that's marked `shown`. This comes after the site's
// numbers are settled, and has no part in dialing.
import ./directory { Directory, Keys }
import ./draft { Draft, Rule }
import ./names { Phone }
import ./numbering
import ./plan_spec

pub type MarkedNumbers = Map<Phone, Keys>

// Just the phones that a marked rule offers a number are listed, each with its earliest.
pub spec fn are_those_of(
  marked: MarkedNumbers,
  written: Draft,
  rules: [Rule],
  local: Directory,
) -> Bool {
  every phone: Phone {
    match marked.get(phone) {
      some(number) => plan_spec.is_earliest_offer(written, local, rules, number, phone)
      none => plan_spec.has_no_offer(written, local, rules, phone)
    }
  }
}

// Gives each phone the number of its earliest marked rule. Calling back outranks the mark, so a
// number is passed over if it's hidden, rings another phone or is an emergency number.
pub fn of(written: Draft, rules: [Rule], local: Directory) -> MarkedNumbers {
  claim are_those_of(result, written, rules, local)

  var marked = MarkedNumbers()
  for at, rule in rules {
    invariant are_those_of(marked, written, rules[..at], local)

    if rule.is_marked { add_rule(edit marked, written, rule, local) }
  }

  marked
}

fn add_rule(edit marked: MarkedNumbers, written: Draft, rule: Rule, local: Directory) {
  proved require rule.is_marked
  claim every phone, number in old marked { marked.get(phone) == number }
  claim every phone, number in marked {
    (old marked).has(phone) or plan_spec.offers(written, local, rule, number, phone)
  }

  claim every phone: Phone, number: Keys {
    if plan_spec.offers(written, local, rule, number, phone) { marked.has(phone) }
  }

  meanings = numbering.meanings_of_rule(written, rule)
  for at, meaning in meanings {
    invariant every done in meanings[..at] {
      if plan_spec.calls_back(local, done.number, done.phone) { marked.has(done.phone) }
    }

    if not marked.has(meaning.phone)
        and local.reaches(meaning.number, meaning.phone)
        and not local.emergency_numbers.has(meaning.number) {
      marked[meaning.phone] = copy meaning.number.bytes
    }
  }
}

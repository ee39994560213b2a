// Works out which callers a site shows by a rule that's marked `shown`. This comes after the site's
// numbers are settled, and has no part in dialing.
import ./directory { Directory, Keys }
import ./draft { Draft, Rule }
import ./names { Phone }
import ./numbering

pub type MarkedNumbers = Map<Phone, Keys>

// Gives each phone the number of its earliest marked rule. Calling back outranks the mark, so a
// number is passed over if it's hidden, rings another phone or is an emergency number.
pub fn of(written: Draft, rules: [Rule], local: Directory) -> MarkedNumbers {
  var marked = MarkedNumbers()
  for rule in rules {
    if rule.is_marked { add_rule(edit marked, written, rule, local) }
  }

  marked
}

fn add_rule(edit marked: MarkedNumbers, written: Draft, rule: Rule, local: Directory) {
  for meaning in numbering.meanings_of_rule(written, rule) {
    if not marked.has(meaning.phone)
        and local.reaches(meaning.number, meaning.phone)
        and not local.emergency_numbers.has(meaning.number) {
      marked[meaning.phone] = copy meaning.number.bytes
    }
  }
}

// Answers an administrator's questions about the numbers at one site.
import ./names { Phone, SiteName }
import ./numbering { Numbering }
import ./plan { Plan }

pub type Question = ambiguous | hidden | unreachable

// Returns a line for each finding, sorted, or none if the plan has no such site.
pub fn answer(current: Plan, site: SiteName, question: Question) -> List<Text>? {
  local = try current.sites.get(site)
  var lines = match question {
    :ambiguous => ambiguous(local)
    :hidden => hidden(local)
    :unreachable => phones_without_numbers(current, local) + rules_without_phones(current, site)
  }

  lines.sort()
  lines.dedup()  // Two rules may lose in the same way.
  lines
}

// The numbers that the plan gives to several phones, and those that a further digit could change.
fn ambiguous(local: Numbering) -> List<Text> {
  var lines = List<Text>()
  for lost in local.overruled {
    winner = local.directory.numbers.get(lost.number) else continue
    lines.push("{lost.number} rings {winner} and not {lost.phone}")
  }

  for number, phone in local.directory.numbers {
    longer = local.directory.continuations.get(number) else continue
    lines.push("{number.utf8_lossy()} rings {phone} after waiting for {longer.utf8_lossy()}")
  }

  lines
}

// The numbers that begin with a shorter one.
fn hidden(local: Numbering) -> List<Text> {
  var lines = List<Text>()
  for lost in local.overruled {
    if local.directory.numbers.has(lost.number) { continue }
    emergency = local.directory.hider_of(lost.number) else panic("an emergency number overruled it")
    lines.push("{lost.number} for {lost.phone} is behind {emergency.utf8_lossy()} always")
  }

  for number, phone in local.directory.numbers {
    shorter = local.directory.hider_of(number) else continue
    lines.push("{number.utf8_lossy()} for {phone} is behind {shorter.utf8_lossy()} after a pause")
  }

  lines
}

fn phones_without_numbers(current: Plan, local: Numbering) -> List<Text> {
  var reachable = Set<Phone>(), lines = List<Text>()
  for _, phone in local.directory.numbers { reachable.add(phone) }
  for number, phone in current.full_numbers.numbers {
    if not reachable.has(phone) {
      lines.push("{phone} has no number but {number.utf8_lossy()}")
    }
  }

  lines
}

fn rules_without_phones(current: Plan, site: SiteName) -> List<Text> {
  current.draft.sites[site].rules
    .filter(rule => numbering.meanings_of_rule(current.draft, rule).is_empty())
    .map(rule => "{rule.dialed} on line {rule.line} leads to no phone")
}

// What a plan's lines mean, stated a number at a time. Only claims use this.
import ./directory { Directory, Keys }
import ./draft { Draft, Emergency, Rule }
import ./names { Phone, SiteName }

// The phone that `number` rings at a site. An emergency number cuts off every longer one. After
// that, the site's own extension wins, and then the earliest rule. A site that isn't in the plan
// has only the emergency numbers that are for every site.
pub spec fn phone_for(written: Draft, name: SiteName, number: [u8]) -> Phone? {
  claim if result is some(phone) and written.has_emergency_phones() { written.declares(phone) }

  some(site) = written.sites.get(name) else {
    if is_cut_off(written.emergencies, number) { return none }
    return emergency_phone(written.emergencies, number)
  }

  emergencies = written.emergencies + site.emergencies
  if is_cut_off(emergencies, number) { return none }
  extension_at(written, name, number)
    else by_earliest_rule(written, site.rules, number)
    else emergency_phone(emergencies, number)
}

pub spec fn is_emergency_number(written: Draft, name: SiteName, number: [u8]) -> Bool {
  any emergency: Emergency {
    written.declares_emergency(name, emergency) and emergency.number == number
  }
}

// If help can be called from anywhere, it can be from every site in the plan.
pub spec fn leaves_no_site_without_help(written: Draft) -> Bool {
  every name: SiteName, other: SiteName, emergency: Emergency {
    if written.sites.has(name) and written.declares_emergency(other, emergency) {
      any own: Emergency { written.declares_emergency(name, own) }
    }
  }
}

// The desks are those that each line for this number lists, and there are none if it has no line.
pub spec fn are_desks_for(written: Draft, name: SiteName, number: [u8], desks: [Phone]) -> Bool {
  opaque

  written.declares_all(desks)
    and (is_emergency_number(written, name, number) or desks.size == 0)
    and every emergency: Emergency {
      if written.declares_emergency(name, emergency) and emergency.number == number {
        emergency.desks.value == desks
      }
    }
}

pub spec fn is_cut_off(emergencies: [Emergency], number: [u8]) -> Bool {
  any emergency in emergencies { directory.continues(number, emergency.number) }
}

pub spec fn emergency_phone(emergencies: [Emergency], number: [u8]) -> Phone? {
  emergencies.first_where(emergency => emergency.number == number)?.phone()
}

pub spec fn extension_at(written: Draft, name: SiteName, digits: [u8]) -> Phone? {
  site = try written.sites.get(name)
  extension = try site.extensions.keys().first_where(extension => extension == digits)
  Phone { site: name, extension }
}

pub spec fn by_earliest_rule(written: Draft, rules: [Rule], number: [u8]) -> Phone? {
  claim if result is some(phone) { written.declares(phone) }

  last = try rules.last()
  by_earliest_rule(written, rules[..rules.size - 1], number) else by_rule(written, last, number)
}

// The number has to match the pattern, and the digits under its Xs carry over.
pub spec fn by_rule(written: Draft, rule: Rule, number: [u8]) -> Phone? {
  fixed = rule.dialed.digits
  if number.size != fixed.size + rule.dialed.wildcards or number[..fixed.size] != fixed {
    return none
  }

  extension_at(written, rule.site, rule.target.digits + number[fixed.size..])
}

// ## The caller's number

// The number rings the phone however slowly it's dialed, and is no emergency number.
pub spec fn calls_back(local: Directory, number: [u8], phone: Phone) -> Bool {
  local.numbers.get(number) == phone
    and directory.may_be_shown(local.numbers, local.emergency_numbers, number)
}

// The rule is marked, and gives the phone this number, which calls back.
pub spec fn offers(
  written: Draft,
  local: Directory,
  rule: Rule,
  number: [u8],
  phone: Phone,
) -> Bool {
  rule.is_marked and by_rule(written, rule, number) == phone and calls_back(local, number, phone)
}

pub spec fn has_no_offer(written: Draft, local: Directory, rules: [Rule], phone: Phone) -> Bool {
  every at in 0..rules.size {
    every number: Keys { not offers(written, local, rules[at], number, phone) }
  }
}

pub spec fn is_earliest_offer(
  written: Draft,
  local: Directory,
  rules: [Rule],
  number: [u8],
  phone: Phone,
) -> Bool {
  any at in 0..rules.size {
    offers(written, local, rules[at], number, phone)
      and has_no_offer(written, local, rules[..at], phone)
  }
}

// A marked rule's number comes first. With none, it's no longer than any of the site's own numbers
// that would have done.
pub spec fn is_preferred(
  written: Draft,
  local: Directory,
  rules: [Rule],
  shown: [u8],
  caller: Phone,
) -> Bool {
  opaque

  if not has_no_offer(written, local, rules, caller) {
    return is_earliest_offer(written, local, rules, shown, caller)
  }

  every number: Keys {
    if calls_back(local, number, caller) {
      calls_back(local, shown, caller) and shown.size <= number.size
    }
  }
}

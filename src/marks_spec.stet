// Proves that marking a rule has no effect on dialing. The program doesn't use this.
import ./directory { Keys }
import ./draft { Draft, Rule, Site }
import ./names { Phone, SiteName }
import ./plan { Plan }
import ./plan_spec

pub spec fn differ_only_in_marks(first: Draft, second: Draft) -> Bool {
  identical(first.emergencies, second.emergencies) and every name: SiteName {
    if first.sites.get(name) is some(site) {
      second.sites.get(name) is some(other)
        and identical(other, Site { ..site, rules: other.rules })
        and are_same_rules(site.rules, other.rules)
    } else {
      not second.sites.has(name)
    }
  }
}

spec fn are_same_rules(first: [Rule], second: [Rule]) -> Bool {
  first.size == second.size and every at in 0..first.size {
    first[at].dialed == second[at].dialed
      and first[at].site == second[at].site
      and first[at].target == second[at].target
  }
}

// **Marks.** Whatever has been dialed, it rings the same phone, after the same wait, and with the
// same kind of call.
pub proof fn dialing_ignores_marks(first: Plan, second: Plan, site: SiteName, keys: Keys) {
  require differ_only_in_marks(first.draft, second.draft), keys.size > 0

  claim first.look_up(site, keys) == second.look_up(site, keys)
  claim first.is_emergency_number(site, keys) == second.is_emergency_number(site, keys)

  prove every number: Keys, phone: Phone {
    first.gives(site, number, phone) == second.gives(site, number, phone)
  } by {
    gives_the_same(first, second, site, number, phone)
  }

  prove every number: Keys {
    first.is_number(site, number) == second.is_number(site, number)
  }
}

proof fn gives_the_same(first: Plan, second: Plan, site: SiteName, number: Keys, phone: Phone) {
  require differ_only_in_marks(first.draft, second.draft)

  claim first.gives(site, number, phone) == second.gives(site, number, phone)

  if not names.is_full_number(number) {
    plan.numbers_are_as_written(first, site, number, phone)
    plan.numbers_are_as_written(second, site, number, phone)
    if first.draft.sites.get(site) is some(lines) {
      rules_give_the_same(
        first.draft,
        second.draft,
        lines.rules,
        second.draft.sites[site].rules,
        number,
      )
    }
  }
}

proof fn rules_give_the_same(
  first: Draft,
  second: Draft,
  rules: [Rule],
  others: [Rule],
  number: [u8],
) {
  require differ_only_in_marks(first, second), are_same_rules(rules, others)

  claim plan_spec.by_earliest_rule(first, rules, number)
    == plan_spec.by_earliest_rule(second, others, number)

  if rules.size > 0 {
    rules_give_the_same(first, second, rules[..rules.size - 1], others[..others.size - 1], number)
  }
}

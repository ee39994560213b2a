// A plan that has been accepted, with every site's numbers worked out. This file answers questions
// about dialing. Its parts build a plan, and compare two for LOAD.
part plan_building, plan_comparison

import ./directory { Directory, Keys, Verdict }
import ./draft { Desks, Draft, Emergency, InvalidPlan }
import ./full_numbers
import ./marked_numbers { MarkedNumbers }
import ./names { Phone, SiteName }
import ./numbering { Meaning, Numbering }
import ./plan_spec

pub type Plan {
  pub readonly draft: Draft,
  pub readonly sites: Map<SiteName, Numbering>,
  // What's left to dial at a site that has been dropped: the emergency numbers for every site.
  pub readonly dropped_site_numbering: Numbering,
  pub readonly full_numbers: Directory,
  pub readonly marked_numbers: Map<SiteName, MarkedNumbers>,
}
  claim every number, _ in @full_numbers.numbers {
    names.is_full_number(number) and names.can_be_dialed(number)
  }
  claim every name: SiteName { @sites.has(name) == @draft.sites.has(name) }
  claim full_numbers.are_those_of(@full_numbers, @draft)
  claim every name, local in @sites { is_as_written(local, @draft, name) }
  claim every name: SiteName {
    @sites.has(name) or is_as_written(@dropped_site_numbering, @draft, name)
  }
  claim @draft.has_emergency_phones()
  claim has_marked_numbers(@marked_numbers, @draft, @sites)

spec fn has_marked_numbers(
  marked: Map<SiteName, MarkedNumbers>,
  written: Draft,
  sites: Map<SiteName, Numbering>,
) -> Bool {
  opaque

  every name, local in sites {
    marked.get(name) is some(numbers)
      and written.sites.get(name) is some(site)
      and marked_numbers.are_those_of(numbers, written, site.rules, local.directory)
  }
}

// A site has just the numbers that the draft gives it, and nothing is in an emergency number's way.
spec fn is_as_written(local: Numbering, written: Draft, name: SiteName) -> Bool {
  opaque

  (every number: Keys {
    local.directory.numbers.get(number) == plan_spec.phone_for(written, name, number)
  })
    and (every number: Keys {
      local.directory.emergency_numbers.has(number)
        == plan_spec.is_emergency_number(written, name, number)
    })
    and every emergency: Emergency {
      if written.declares_emergency(name, emergency) {
        local.directory.rings_at_once(emergency.number, emergency.phone())
          and local.directory.emergency_numbers.get(emergency.number) == emergency.desks
      }
    }
}

fn Plan.numbering_of(self, site: SiteName) -> read Numbering {
  @sites.get(site) else @dropped_site_numbering
}

// Whether `number` is one of a site's own numbers or a full number, and belongs to `phone`.
pub spec fn Plan.gives(self, site: SiteName, number: [u8], phone: Phone) -> Bool {
  local =
    @sites.get(site) else return @dropped_site_numbering.directory.numbers.get(number) == phone
  local.directory.numbers.get(number) == phone or @full_numbers.numbers.get(number) == phone
}

pub spec fn Plan.is_number(self, site: SiteName, keys: [u8]) -> Bool {
  local = @sites.get(site) else return @dropped_site_numbering.directory.numbers.has(keys)
  local.directory.numbers.has(keys) or @full_numbers.numbers.has(keys)
}

// Whether further keys could turn `dialed` into a number at this site.
pub spec fn Plan.can_continue(self, site: SiteName, dialed: [u8]) -> Bool {
  any number: Keys {
    @is_number(site, number) and directory.continues(number, dialed)
  }
}

// What the keys that have been dialed so far mean at a site.
pub fn Plan.look_up(self, site: SiteName, dialed: [u8]) -> Verdict {
  // **At once.** Among all the numbers that can be dialed at a site, one is complete exactly when
  // no further key could change it.
  claim if dialed.size > 0 {
    match result {
      :unknown => not @is_number(site, dialed) and not @can_continue(site, dialed)
      :incomplete => not @is_number(site, dialed) and @can_continue(site, dialed)
      :extendable(phone) => @gives(site, dialed, phone) and @can_continue(site, dialed)
      :complete(phone) => @gives(site, dialed, phone) and not @can_continue(site, dialed)
    }
  }

  // No number has two phones, and no call is made before a key is pressed.
  claim every phone: Phone {
    if @gives(site, dialed, phone) { result == :complete(phone) or result == :extendable(phone) }
  }

  claim if dialed.size == 0 { result is :unknown | :incomplete }

  // No number leads to a phone that isn't in the plan.
  claim if result is :complete(phone) | :extendable(phone) { @draft.declares(phone) } by {
    leads_to_declared(self, site, dialed)
  }

  local = @sites.get(site) else return @dropped_site_numbering.directory.look_up(dialed)
  if names.is_full_number(dialed) { return @full_numbers.look_up(dialed) }
  local.directory.look_up(dialed)
}

proof fn leads_to_declared(plan: Plan, site: SiteName, dialed: [u8]) {
  claim if plan.numbering_of(site).directory.numbers.get(dialed) is some(phone) {
    plan.draft.declares(phone)
  }
}

// Dialing `number` at `site` leads to `phone`, and no key or pause on the way ends the dialing.
pub spec fn Plan.reaches(self, site: SiteName, number: [u8], phone: Phone) -> Bool {
  (@look_up(site, number) is :complete(found) | :extendable(found) and found == phone)
    and every size in 1..number.size { @look_up(site, number[..size]) is :incomplete }
}

// The same, and the last key connects the call with no wait.
pub spec fn Plan.rings_at_once(self, site: SiteName, number: [u8], phone: Phone) -> Bool {
  @reaches(site, number, phone) and @look_up(site, number) == :complete(phone)
}

// **Emergencies.** In every plan, each emergency number works at every site that it's declared for.
pub proof fn emergency_number_works(plan: Plan, site: SiteName, emergency: Emergency) {
  require plan.draft.declares_emergency(site, emergency)

  claim plan.rings_at_once(site, emergency.number, emergency.phone())

  prove plan.numbering_of(site).directory.rings_at_once(emergency.number, emergency.phone())
}

// **Rules.** A site's numbers are the ones that its extensions, rules and emergency lines give it.
pub proof fn numbers_are_as_written(plan: Plan, site: SiteName, number: Keys, phone: Phone) {
  require not names.is_full_number(number)

  claim plan.gives(site, number, phone) == (plan_spec.phone_for(plan.draft, site, number) == phone)
}

pub fn Plan.is_emergency_number(self, site: SiteName, number: Keys) -> Bool {
  claim result == plan_spec.is_emergency_number(@draft, site, number)

  @numbering_of(site).directory.emergency_numbers.has(number)
}

// There are none unless `number` is an emergency number at the site.
pub fn Plan.desks(self, site: SiteName, number: Keys) -> Desks {
  claim plan_spec.are_desks_for(@draft, site, number, result)

  prove is_as_written(@numbering_of(site), @draft, site)
  @numbering_of(site).directory.emergency_numbers.get(number) else Frozen.of([])
}

pub fn Plan.has_phone(self, phone: Phone) -> Bool {
  claim result == @draft.declares(phone)

  // Nothing can hide a full number, so these callbacks list exactly the declared phones. That takes
  // one lookup, where the draft would take two.
  @full_numbers.callbacks.has(phone)
}

// **Full numbers.** Every declared extension has a full number, which rings it at once from any
// site.
pub proof fn full_number_works(plan: Plan, site: SiteName, phone: Phone, number: Keys) {
  require plan.draft.sites.has(site), plan.draft.declares(phone)
  require number == plan.draft.full_number_of(phone)

  claim plan.rings_at_once(site, number, phone)
}

pub spec fn Plan.prefers(self, site: SiteName, shown: [u8], caller: Phone) -> Bool {
  @sites.get(site) is some(local)
    and @draft.sites.get(site) is some(lines)
    and plan_spec.is_preferred(@draft, local.directory, lines.rules, shown, caller)
}

// The number that a phone at `site` shows for a call from `caller`. Of the site's numbers for the
// caller that are neither hidden nor emergency numbers, it's the earliest marked rule's, or else
// the shortest. If there are none, it's the caller's full number.
pub fn Plan.caller_number(self, site: SiteName, caller: Phone) -> Keys? {
  // **Calling back.** The number that's shown reaches the caller, and there's always one to show.
  claim if result is some(number) { @reaches(site, number, caller) }
  claim if @sites.has(site) and @has_phone(caller) { result is not none }
  claim if result is some(number) {
    names.can_be_dialed(number) and not plan_spec.is_emergency_number(@draft, site, number)
  }

  claim if result is some(number) { @prefers(site, number, caller) }

  local = try @sites.get(site)
  @marked_numbers[site].get(caller)
    else local.directory.callbacks.get(caller)
    else @full_numbers.callbacks.get(caller)
}

// A plan that has been accepted, with every site's numbers worked out.
import ./directory { Directory, Keys, Verdict }
import ./draft { Desks, Draft, Emergency, InvalidPlan }
import ./full_numbers
import ./marked_numbers { MarkedNumbers }
import ./names { Phone, SiteName }
import ./numbering { Meaning, Numbering }
import ./plan_spec

// The most numbers that a plan's sites may have together, once their rules are applied.
pub const max_numbers = 1_000_000

pub type Plan {
  pub readonly draft: Draft,
  pub readonly sites: Map<SiteName, Numbering>,
  // What's left to dial at a site that has been dropped: the emergency numbers for every site.
  pub readonly dropped_sites: Numbering,
  pub readonly full_numbers: Directory,
  pub readonly marked_numbers: Map<SiteName, MarkedNumbers>,
}
  claim every number, _ in @full_numbers.numbers {
    names.is_full_number(number) and names.can_be_dialed(number)
  }
  claim every name: SiteName { @sites.has(name) == @draft.sites.has(name) }
  claim full_numbers.are_those_of(@full_numbers, @draft)
  claim every name, local in @sites { is_as_written(local, @draft, name) }
  claim every name: SiteName {
    @sites.has(name) or is_as_written(@dropped_sites, @draft, name)
  }
  claim @draft.has_emergency_phones()
  claim has_marked_numbers(@marked_numbers, @draft, @sites)

spec fn has_marked_numbers(
  marked: Map<SiteName, MarkedNumbers>,
  written: Draft,
  sites: Map<SiteName, Numbering>,
) -> Bool {
  opaque

  every name, local in sites {
    marked.get(name) is some(numbers)
      and written.sites.get(name) is some(site)
      and marked_numbers.are_those_of(numbers, written, site.rules, local.directory)
  }
}

// A site has just the numbers that the draft gives it, and nothing is in an emergency number's way.
spec fn is_as_written(local: Numbering, written: Draft, name: SiteName) -> Bool {
  opaque

  (every number: Keys {
    local.directory.numbers.get(number) == plan_spec.phone_for(written, name, number)
  })
    and (every number: Keys {
      local.directory.emergency_numbers.has(number)
        == plan_spec.is_emergency_number(written, name, number)
    })
    and every emergency: Emergency {
      if written.declares_emergency(name, emergency) {
        local.directory.rings_at_once(emergency.number, emergency.phone())
          and local.directory.emergency_numbers.get(emergency.number) == emergency.desks
      }
    }
}

pub fn Plan.empty() -> Plan {
  Plan {
    draft: Draft {},
    sites: Map(),
    dropped_sites: Numbering.empty(),
    full_numbers: Directory(Map()),
    marked_numbers: Map(),
  }
}

pub fn parse(source: Str) -> Plan {
  claim if succeeds and draft.parse(source) returns written { identical(result.draft, written) }

  Plan(draft.parse(source))
}

pub fn Plan.new(written: Draft, number_limit: Size = max_numbers) -> Plan {
  proved require written.has_distinct_codes(), written.has_emergency_phones()
  claim if succeeds { identical(result.draft, written) }

  var sites = Map<SiteName, Numbering>(), room = Room { left: number_limit }
  for name, _ in written.sites { sites[name] = numbering_at(written, name, edit room) }
  dropped_sites = Numbering([], written.emergencies)
  marked = marked_numbers_at(written, sites)
  Plan {
    draft: written,
    sites,
    dropped_sites,
    full_numbers: full_numbers.of(written),
    marked_numbers: marked,
  }
}

fn marked_numbers_at(
  written: Draft,
  sites: Map<SiteName, Numbering>,
) -> Map<SiteName, MarkedNumbers> {
  claim has_marked_numbers(result, written, sites)

  var marked = Map<SiteName, MarkedNumbers>()
  for name, local in sites {
    marked[name] = marked_numbers.of(written, written.sites[name].rules, local.directory)
  }

  marked
}

fn numbering_at(written: Draft, name: SiteName, edit room: Room) -> Numbering {
  claim if succeeds { is_as_written(result, written, name) }

  site = written.sites[name]
  emergencies = (copy written.emergencies) + site.emergencies
  room.spend(emergencies.size, site.line)
  meanings = meanings_at(written, name, edit room)
  Numbering(meanings, emergencies) catch invalid {
    fail InvalidPlan { ..invalid, problem: "at {name}, {invalid.problem}" }
  }
}

// How many more numbers the plan may have.
type Room { left: Size }

fn Room.spend(edit self, count: Size, line: Int) {
  @left = Size.of(@left - count) else fail InvalidPlan {
    line,
    problem: "a plan has at most {max_numbers} numbers, once its rules are applied",
  }
}

// A site's own extensions come first, and then its rules in the order that they're written.
fn meanings_at(written: Draft, name: SiteName, edit room: Room) -> List<Meaning> {
  claim if succeeds {
    every number: Keys {
      numbering.winner(result, number)
        == (plan_spec.extension_at(written, name, number)
          else plan_spec.by_earliest_rule(written, written.sites[name].rules, number))
    }
  }

  site = written.sites[name]
  room.spend(site.extensions.size, site.line)
  var meanings = site.extensions.keys().map(extension => {
    Meaning { number: extension, phone: Phone { site: name, extension } }
  })

  for at, rule in site.rules {
    invariant every number: Keys {
      numbering.winner(meanings, number)
        == (plan_spec.extension_at(written, name, number)
          else plan_spec.by_earliest_rule(written, site.rules[..at], number))
    }

    added = numbering.meanings_of_rule(written, rule)
    room.spend(added.size, rule.line)
    meanings.append(added)
  }

  meanings
}

fn Plan.numbering_of(self, site: SiteName) -> read Numbering {
  @sites.get(site) else @dropped_sites
}

// Whether `number` is one of a site's own numbers or a full number, and belongs to `phone`.
pub spec fn Plan.gives(self, site: SiteName, number: [u8], phone: Phone) -> Bool {
  local = @sites.get(site) else return @dropped_sites.directory.numbers.get(number) == phone
  local.directory.numbers.get(number) == phone or @full_numbers.numbers.get(number) == phone
}

pub spec fn Plan.is_number(self, site: SiteName, keys: [u8]) -> Bool {
  local = @sites.get(site) else return @dropped_sites.directory.numbers.has(keys)
  local.directory.numbers.has(keys) or @full_numbers.numbers.has(keys)
}

// Whether further keys could turn `dialed` into a number at this site.
pub spec fn Plan.can_continue(self, site: SiteName, dialed: [u8]) -> Bool {
  any number: Keys {
    @is_number(site, number) and directory.continues(number, dialed)
  }
}

// What the keys that have been dialed so far mean at a site.
pub fn Plan.look_up(self, site: SiteName, dialed: [u8]) -> Verdict {
  // **At once.** Among all the numbers that can be dialed at a site, one is complete exactly when
  // no further key could change it.
  claim if dialed.size > 0 {
    match result {
      :unknown => not @is_number(site, dialed) and not @can_continue(site, dialed)
      :incomplete => not @is_number(site, dialed) and @can_continue(site, dialed)
      :extendable(phone) => @gives(site, dialed, phone) and @can_continue(site, dialed)
      :complete(phone) => @gives(site, dialed, phone) and not @can_continue(site, dialed)
    }
  }

  // No number has two phones, and no call is made before a key is pressed.
  claim every phone: Phone {
    if @gives(site, dialed, phone) { result == :complete(phone) or result == :extendable(phone) }
  }

  claim if dialed.size == 0 { result is :unknown | :incomplete }

  // No number leads to a phone that isn't in the plan.
  claim if result is :complete(phone) | :extendable(phone) { @draft.declares(phone) } by {
    leads_to_declared(self, site, dialed)
  }

  local = @sites.get(site) else return @dropped_sites.directory.look_up(dialed)
  if names.is_full_number(dialed) { return @full_numbers.look_up(dialed) }
  local.directory.look_up(dialed)
}

proof fn leads_to_declared(plan: Plan, site: SiteName, dialed: [u8]) {
  claim if plan.numbering_of(site).directory.numbers.get(dialed) is some(phone) {
    plan.draft.declares(phone)
  }
}

// Dialing `number` at `site` leads to `phone`, and no key or pause on the way ends the dialing.
pub spec fn Plan.reaches(self, site: SiteName, number: [u8], phone: Phone) -> Bool {
  (@look_up(site, number) is :complete(found) | :extendable(found) and found == phone)
    and every size in 1..number.size { @look_up(site, number[..size]) is :incomplete }
}

// The same, and the last key connects the call with no wait.
pub spec fn Plan.rings_at_once(self, site: SiteName, number: [u8], phone: Phone) -> Bool {
  @reaches(site, number, phone) and @look_up(site, number) == :complete(phone)
}

// **Emergencies.** In every plan, each emergency number works at every site that it's declared for.
pub proof fn emergency_number_works(plan: Plan, site: SiteName, emergency: Emergency) {
  require plan.draft.declares_emergency(site, emergency)

  claim plan.rings_at_once(site, emergency.number, emergency.phone())

  prove plan.numbering_of(site).directory.rings_at_once(emergency.number, emergency.phone())
}

// **Rules.** A site's numbers are the ones that its extensions, rules and emergency lines give it.
pub proof fn numbers_are_as_written(plan: Plan, site: SiteName, number: Keys, phone: Phone) {
  require not names.is_full_number(number)

  claim plan.gives(site, number, phone) == (plan_spec.phone_for(plan.draft, site, number) == phone)
}

pub fn Plan.is_emergency_number(self, site: SiteName, number: Keys) -> Bool {
  claim result == plan_spec.is_emergency_number(@draft, site, number)

  @numbering_of(site).directory.emergency_numbers.has(number)
}

// There are none unless `number` is an emergency number at the site.
pub fn Plan.desks(self, site: SiteName, number: Keys) -> Desks {
  claim plan_spec.are_desks_for(@draft, site, number, result)

  prove is_as_written(@numbering_of(site), @draft, site)
  @numbering_of(site).directory.emergency_numbers.get(number) else Frozen.of([])
}

pub fn Plan.has_phone(self, phone: Phone) -> Bool {
  claim result == @draft.declares(phone)

  @full_numbers.callbacks.has(phone)
}

// **Full numbers.** Every declared extension has a full number, which rings it at once from any
// site.
pub proof fn full_number_works(plan: Plan, site: SiteName, phone: Phone, number: Keys) {
  require plan.draft.sites.has(site), plan.draft.declares(phone)
  require number == plan.draft.full_number_of(phone)

  claim plan.rings_at_once(site, number, phone)
}

pub spec fn Plan.prefers(self, site: SiteName, shown: [u8], caller: Phone) -> Bool {
  @sites.get(site) is some(local)
    and @draft.sites.get(site) is some(lines)
    and plan_spec.is_preferred(@draft, local.directory, lines.rules, shown, caller)
}

// The number that a phone at `site` shows for a call from `caller`. Of the site's numbers for the
// caller that are neither hidden nor emergency numbers, it's the earliest marked rule's, or else
// the shortest. If there are none, it's the caller's full number.
pub fn Plan.caller_number(self, site: SiteName, caller: Phone) -> Keys? {
  // **Calling back.** The number that's shown reaches the caller, and there's always one to show.
  claim if result is some(number) { @reaches(site, number, caller) }
  claim if @sites.has(site) and @has_phone(caller) { result is not none }
  claim if result is some(number) {
    names.can_be_dialed(number) and not plan_spec.is_emergency_number(@draft, site, number)
  }

  claim if result is some(number) { @prefers(site, number, caller) }
  claim if @sites.get(site) is some(local) {
    every number: Keys {
      if plan_spec.calls_back(local.directory, number, caller) { result is not none }
    }
  }

  local = try @sites.get(site)
  @marked_numbers[site].get(caller)
    else local.directory.callbacks.get(caller)
    else @full_numbers.callbacks.get(caller)
}

// Dialing `number` at `site` leads to `phone`, for a caller who doesn't pause on the way.
spec fn Plan.reaches_without_pause(self, site: SiteName, number: [u8], phone: Phone) -> Bool {
  (@look_up(site, number) is :complete(found) | :extendable(found) and found == phone)
    and every size in 1..number.size {
      @look_up(site, number[..size]) is :incomplete | :extendable(_)
    }
}

// Whoever got through to a phone before, dialing slowly or without a pause, still does, and with
// the same kind of call.
pub spec fn Plan.keeps_numbers_of(self, earlier: Plan) -> Bool {
  every site: SiteName, number: Keys, phone: Phone {
    if earlier.sites.has(site) { @keeps_number(earlier, site, number, phone) }
  }
}

spec fn Plan.keeps_number(self, earlier: Plan, site: SiteName, number: [u8], phone: Phone) -> Bool {
  (not earlier.reaches(site, number, phone) or @reaches(site, number, phone))
    and (not earlier.reaches_without_pause(site, number, phone)
      or @reaches_without_pause(site, number, phone))
    and (not earlier.gives(site, number, phone)
      or plan_spec.is_emergency_number(@draft, site, number)
        == plan_spec.is_emergency_number(earlier.draft, site, number))
}

// Describes each number that reaches a phone now, and wouldn't under `next`, or not with the same
// kind of call. It's not enough to keep the numbers that this plan shows, since a phone may still
// have one from an earlier plan.
pub fn Plan.numbers_broken_by(self, next: Plan) -> List<Text> {
  // **Calling back later.** If nothing is listed, every number that worked goes on working.
  claim if result.is_empty() { next.keeps_numbers_of(self) }

  var broken = describe_broken(@full_numbers, next.full_numbers, "every site")
  for name, local in @sites {
    if next.sites.get(name) is some(later) {
      broken.append(describe_broken(local.directory, later.directory, name))
    } else {
      broken.push("every number at {name}")
    }
  }

  prove if broken.is_empty() { @is_kept_by(next) }
  prove every site: SiteName, number: Keys, phone: Phone {
    if @is_kept_by(next) and @sites.has(site) { next.keeps_number(self, site, number, phone) }
  } by {
    number_is_kept(self, next, site, number, phone)
  }

  broken
}

spec fn Plan.is_kept_by(self, next: Plan) -> Bool {
  @full_numbers.is_kept_by(next.full_numbers) and every name, local in @sites {
    next.sites.get(name) is some(later) and local.directory.is_kept_by(later.directory)
  }
}

proof fn number_is_kept(current: Plan, next: Plan, site: SiteName, number: Keys, phone: Phone) {
  claim if current.is_kept_by(next) and current.sites.has(site) {
    next.keeps_number(current, site, number, phone)
  }

  if current.is_kept_by(next) and current.sites.has(site) and current.reaches(site, number, phone) {
    if names.is_full_number(number) {
      prove current.full_numbers.reaches(number, phone)
      prove next.full_numbers.reaches(number, phone)
    } else {
      prove current.sites[site].directory.reaches(number, phone)
      prove next.sites[site].directory.reaches(number, phone)
    }
  }
}

fn describe_broken(current: Directory, next: Directory, place: Str) -> List<Text> {
  claim result.is_empty() == current.is_kept_by(next)

  current.numbers_broken_by(next).map(number => describe(number, current.numbers[number], place))
}

fn describe(number: [u8], phone: Phone, place: Str) -> Text {
  "{number.utf8_lossy()} for {phone} at {place}"
}

// Each of the site's emergency numbers is still one, and has the same first desk.
pub spec fn Plan.keeps_emergencies_of(self, earlier: Plan, site: SiteName) -> Bool {
  every number: Keys, desk: Phone {
    if plan_spec.is_emergency_number(earlier.draft, site, number)
        and plan_spec.phone_for(earlier.draft, site, number) == desk {
      plan_spec.is_emergency_number(@draft, site, number)
        and plan_spec.phone_for(@draft, site, number) == desk
    }
  }
}

// Describes each emergency number that a phone dropped from `site` would lose under `next`. That
// can happen while every phone in the plan keeps the number, if that site is gone.
pub fn Plan.emergencies_broken_by(self, next: Plan, site: SiteName) -> List<Text> {
  claim if result.is_empty() { next.keeps_emergencies_of(self, site) }

  local = @numbering_of(site)
  later = next.numbering_of(site)
  prove is_as_written(local, @draft, site) and is_as_written(later, next.draft, site)
  var broken = List<Text>()
  for number, _ in local.directory.emergency_numbers {
    invariant every done, _ in local.directory.emergency_numbers {
      if broken.is_empty() and not _rest.has(done) {
        later.directory.emergency_numbers.has(done)
          and later.directory.numbers.get(done) == local.directory.numbers.get(done)
      }
    }

    desk = local.directory.numbers[number]
    if not later.directory.emergency_numbers.has(number)
        or later.directory.numbers.get(number) != desk {
      broken.push(describe(number, desk, site))
    }
  }

  broken
}

part of plan

// Finds the numbers that a new plan would break, for which a LOAD is refused.

// Dialing `number` at `site` leads to `phone`, for a caller who doesn't pause on the way.
spec fn Plan.reaches_without_pause(self, site: SiteName, number: [u8], phone: Phone) -> Bool {
  (@look_up(site, number) is :complete(found) | :extendable(found) and found == phone)
    and every size in 1..number.size {
      @look_up(site, number[..size]) is :incomplete | :extendable(_)
    }
}

// Whoever got through to a phone before, dialing slowly or without a pause, still does, and with
// the same kind of call.
pub spec fn Plan.keeps_numbers_of(self, earlier: Plan) -> Bool {
  every site: SiteName, number: Keys, phone: Phone {
    if earlier.sites.has(site) { @keeps_number(earlier, site, number, phone) }
  }
}

spec fn Plan.keeps_number(self, earlier: Plan, site: SiteName, number: [u8], phone: Phone) -> Bool {
  (not earlier.reaches(site, number, phone) or @reaches(site, number, phone))
    and (not earlier.reaches_without_pause(site, number, phone)
      or @reaches_without_pause(site, number, phone))
    and (not earlier.gives(site, number, phone)
      or plan_spec.is_emergency_number(@draft, site, number)
        == plan_spec.is_emergency_number(earlier.draft, site, number))
}

// Describes each number that reaches a phone now, and wouldn't under `next`, or not with the same
// kind of call. It's not enough to keep the numbers that this plan shows, since a phone may still
// have one from an earlier plan.
pub fn Plan.numbers_broken_by(self, next: Plan) -> List<Text> {
  // **Calling back later.** If nothing is listed, every number that worked goes on working.
  claim if result.is_empty() { next.keeps_numbers_of(self) }

  var broken = describe_broken(@full_numbers, next.full_numbers, "every site")
  for name, local in @sites {
    if next.sites.get(name) is some(later) {
      broken.append(describe_broken(local.directory, later.directory, name))
    } else {
      broken.push("every number at {name}")
    }
  }

  prove if broken.is_empty() { @is_kept_by(next) }
  prove every site: SiteName, number: Keys, phone: Phone {
    if @is_kept_by(next) and @sites.has(site) { next.keeps_number(self, site, number, phone) }
  } by {
    number_is_kept(self, next, site, number, phone)
  }

  broken
}

spec fn Plan.is_kept_by(self, next: Plan) -> Bool {
  @full_numbers.is_kept_by(next.full_numbers) and every name, local in @sites {
    next.sites.get(name) is some(later) and local.directory.is_kept_by(later.directory)
  }
}

proof fn number_is_kept(current: Plan, next: Plan, site: SiteName, number: Keys, phone: Phone) {
  claim if current.is_kept_by(next) and current.sites.has(site) {
    next.keeps_number(current, site, number, phone)
  }

  if current.is_kept_by(next) and current.sites.has(site) and current.reaches(site, number, phone) {
    if names.is_full_number(number) {
      prove current.full_numbers.reaches(number, phone)
      prove next.full_numbers.reaches(number, phone)
    } else {
      prove current.sites[site].directory.reaches(number, phone)
      prove next.sites[site].directory.reaches(number, phone)
    }
  }
}

fn describe_broken(current: Directory, next: Directory, place: Str) -> List<Text> {
  claim result.is_empty() == current.is_kept_by(next)

  current.numbers_broken_by(next).map(number => describe(number, current.numbers[number], place))
}

fn describe(number: [u8], phone: Phone, place: Str) -> Text {
  "{number.utf8_lossy()} for {phone} at {place}"
}

// Each of the site's emergency numbers is still one, and has the same first desk.
pub spec fn Plan.keeps_emergencies_of(self, earlier: Plan, site: SiteName) -> Bool {
  every number: Keys, desk: Phone {
    if plan_spec.is_emergency_number(earlier.draft, site, number)
        and plan_spec.phone_for(earlier.draft, site, number) == desk {
      plan_spec.is_emergency_number(@draft, site, number)
        and plan_spec.phone_for(@draft, site, number) == desk
    }
  }
}

// Describes each emergency number that a phone dropped from `site` would lose under `next`. That
// can happen while every phone in the plan keeps the number, if that site is gone.
pub fn Plan.emergencies_broken_by(self, next: Plan, site: SiteName) -> List<Text> {
  claim if result.is_empty() { next.keeps_emergencies_of(self, site) }

  local = @numbering_of(site)
  later = next.numbering_of(site)
  prove is_as_written(local, @draft, site) and is_as_written(later, next.draft, site)
  var broken = List<Text>()
  for number, _ in local.directory.emergency_numbers {
    invariant every done, _ in local.directory.emergency_numbers {
      if broken.is_empty() and not _rest.has(done) {
        later.directory.emergency_numbers.has(done)
          and later.directory.numbers.get(done) == local.directory.numbers.get(done)
      }
    }

    desk = local.directory.numbers[number]
    if not later.directory.emergency_numbers.has(number)
        or later.directory.numbers.get(number) != desk {
      broken.push(describe(number, desk, site))
    }
  }

  broken
}

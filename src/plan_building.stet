part of plan

// Works out every site's numbers from what the administrator wrote.

// The most numbers that a plan's sites may have together, once their rules are applied.
pub const max_numbers = 1_000_000

pub fn Plan.empty() -> Plan {
  Plan {
    draft: Draft {},
    sites: Map(),
    dropped_site_numbering: Numbering.empty(),
    full_numbers: Directory(Map()),
    marked_numbers: Map(),
  }
}

pub fn parse(source: Str) -> Plan {
  claim if succeeds and draft.parse(source) returns written { identical(result.draft, written) }

  Plan(draft.parse(source))
}

pub fn Plan.new(written: Draft, number_limit: Size = max_numbers) -> Plan {
  proved require written.has_distinct_codes(), written.has_emergency_phones()
  claim if succeeds { identical(result.draft, written) }

  var sites = Map<SiteName, Numbering>(), room = Room { left: number_limit }
  for name, _ in written.sites { sites[name] = numbering_at(written, name, edit room) }
  dropped_site_numbering = Numbering([], written.emergencies)
  marked = marked_numbers_at(written, sites)
  Plan {
    draft: written,
    sites,
    dropped_site_numbering,
    full_numbers: full_numbers.of(written),
    marked_numbers: marked,
  }
}

fn marked_numbers_at(
  written: Draft,
  sites: Map<SiteName, Numbering>,
) -> Map<SiteName, MarkedNumbers> {
  claim has_marked_numbers(result, written, sites)

  var marked = Map<SiteName, MarkedNumbers>()
  for name, local in sites {
    marked[name] = marked_numbers.of(written, written.sites[name].rules, local.directory)
  }

  marked
}

fn numbering_at(written: Draft, name: SiteName, edit room: Room) -> Numbering {
  claim if succeeds { is_as_written(result, written, name) }

  site = written.sites[name]
  emergencies = (copy written.emergencies) + site.emergencies
  room.spend(emergencies.size, site.line)
  meanings = meanings_at(written, name, edit room)
  Numbering(meanings, emergencies) catch invalid {
    fail InvalidPlan { ..invalid, problem: "at {name}, {invalid.problem}" }
  }
}

// How many more numbers the plan may have.
type Room { left: Size }

fn Room.spend(edit self, count: Size, line: Int) {
  @left = Size.of(@left - count) else fail InvalidPlan {
    line,
    problem: "a plan has at most {max_numbers} numbers, once its rules are applied",
  }
}

// A site's own extensions come first, and then its rules in the order that they're written.
fn meanings_at(written: Draft, name: SiteName, edit room: Room) -> List<Meaning> {
  claim if succeeds {
    every number: Keys {
      numbering.winner(result, number)
        == (plan_spec.extension_at(written, name, number)
          else plan_spec.by_earliest_rule(written, written.sites[name].rules, number))
    }
  }

  site = written.sites[name]
  room.spend(site.extensions.size, site.line)
  var meanings = site.extensions.keys().map(extension => {
    Meaning { number: extension, phone: Phone { site: name, extension } }
  })

  for at, rule in site.rules {
    invariant every number: Keys {
      numbering.winner(meanings, number)
        == (plan_spec.extension_at(written, name, number)
          else plan_spec.by_earliest_rule(written, site.rules[..at], number))
    }

    added = numbering.meanings_of_rule(written, rule)
    room.spend(added.size, rule.line)
    meanings.append(added)
  }

  meanings
}

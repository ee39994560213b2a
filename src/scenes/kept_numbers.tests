// The numbers that a LOAD may not break.
import server/scenarios { close, power_loss, start, wait }
import /src/main { with_all_phones, with_plan }
import ./helpers/admin { drop_by, load, renumber, sign_in }
import ./helpers/phones { dial, receive, register, replies_to, send, shown_for }
import ./helpers/plans {
  clinics, desks_for_999, example_plan, marked_prefix, two_desks, without_phone, without_site,
}

with scenarios

// ## Numbers that were shown

test "a number that was shown still calls back after later plans and a restart" {
  with_plan(clinics, () => {
    register(["north/305", "south/201"])
    expect dial("north/305", "8201") == "RINGING south/201"
    expect receive("south/201") == "INCOMING 7305"

    // Once 6 is the number that's shown, 7305 is still protected.
    shorter = "{clinics}\n  rule 6 north 305"
    expect load(shorter) == "LOADED 2"
    for phone in ["north/305", "south/201", "admin"] { close(phone) }
    power_loss()
    start([])
    sign_in("admin")
    expect load("{shorter}\n  extensions {each("7305", "73")}")
      == "BREAKS 1\n7305 for north/305 at south"

    register(["north/305", "south/201"])
    expect dial("south/201", "7305") == "RINGING north/305"
  })
}

test "a number that a mark showed can't be hidden by LOAD, even once the mark is gone" {
  with_all_phones(example_plan, () => {
    expect load(marked_prefix) == "LOADED 2"
    expect shown_for("general/201", "71201", "riverside/201") == "8201"
    expect load(example_plan) == "LOADED 3"
    expect load("{example_plan}extensions 820")
      == "BREAKS 2\n8201 for general/201 at riverside\n8202 for general/202 at riverside"
  })
}

// ## Hidden numbers

// At riverside, the rule for 202 is hidden behind 20 after a pause.
fn hidden_rule_to(extension: Str) -> Text { "{example_plan}rule 202 general {extension}" }

test "a number that's hidden after a pause can't be moved by LOAD" {
  with_all_phones(example_plan, () => {
    expect load(hidden_rule_to("202")) == "LOADED 2"
    expect load(hidden_rule_to("100")) == "BREAKS 1\n202 for general/202 at riverside"
    expect replies_to("riverside/201", "202") == ["MORE", "WAITING", "RINGING general/202"]
  })
}

test "a number that's hidden after a pause can't be removed by LOAD, but RENUMBER can move it" {
  with_all_phones(example_plan, () => {
    expect load(hidden_rule_to("202")) == "LOADED 2"
    expect load(example_plan) == "BREAKS 1\n202 for general/202 at riverside"
    expect renumber(hidden_rule_to("100")) == "LOADED 3"
    expect dial("riverside/201", "202") == "RINGING general/100"
  })
}

test "a number that's always hidden isn't protected" {
  with_all_phones(example_plan, () => {
    expect load("{example_plan}rule 9992 general 202") == "LOADED 2"
    expect load(example_plan) == "LOADED 3"
  })
}

// ## Emergency numbers

test "LOAD can't turn an ordinary number into an emergency number, or back" {
  with_all_phones(two_desks, () => {
    expect load(two_desks.replace("site riverside", "emergency 0 general 202\nsite riverside"))
      == "BREAKS 1\n0 for general/202 at general"
    expect load(two_desks.replace("emergency 2222", "rule 2222"))
      == "BREAKS 1\n2222 for riverside/20 at riverside"

    // A number that also changes its phone is listed once.
    expect load(two_desks.replace("emergency 2222 riverside 20", "rule 2222 general 100"))
      == "BREAKS 1\n2222 for riverside/20 at riverside"
  })
}

test "LOAD protects an emergency number's first desk, and may change the others" {
  with_all_phones(two_desks, () => {
    expect load(desks_for_999("riverside 20 general 100"))
      == "BREAKS 2\n999 for general/100 at general\n999 for general/100 at riverside"
    expect load(desks_for_999("general 100")) == "LOADED 2"
  })
}

// ## A dropped phone's emergency numbers

test "LOAD can't take an emergency number from a dropped phone while it's connected" {
  with_all_phones(example_plan, () => {
    (current, declared, instead, broken) = each([
      (without_phone, "emergency 2222", "rule 2222", "2222 for riverside/20 at riverside"),
      (without_site, "emergency 999 general 100", "", "999 for general/100 at riverside"),
    ])
    drop_by(current)

    // Every phone in the plan would still have the number.
    next = "{current.replace(declared, instead)}\nemergency 999 general 100"
    expect load(next) == "BREAKS 1\n{broken}"
    if each(true, false) {
      expect renumber(next) == "LOADED 3"
    } else {
      for phone in ["riverside/20", "riverside/201", "riverside/9991"] { close(phone) }
      wait(1s)

      // At a site that's in the plan, an emergency number can't become a rule in any case.
      expect load(next) == if current == without_site { "LOADED 3" } else { "BREAKS 1\n{broken}" }
    }
  })
}

// Plans that have dropped b/1. They give 999 to a/1, in every way that a plan can.
const plans_with_999: List<Text> = [
  "emergency 999 a 1\nsite a 1\nextensions 1",
  "site a 1\nextensions 1\nemergency 999 a 1",
  "emergency 999 a 1\nsite a 1\nextensions 1\nsite b 2",
  "site a 1\nextensions 1\nemergency 999 a 1\nsite b 2\nemergency 999 a 1",
  "site a 1\nextensions 1\nrule 999 a 1\nsite b 2\nemergency 999 a 1",
  "site a 1\nextensions 1\nemergency 999 a 1\nsite b 2\nrule 999 a 1",
]

fn has_rule_at(source: Str, site: Str) -> Bool {
  source.split_text("site ").any(lines => lines.starts_with(site) and lines.contains("rule"))
}

fn can_call_for_help() -> Bool {
  reply = dial("b/1", "999")
  expect send("b/1", "HANGUP") == "OK"
  reply == "RINGING a/1"
}

test "a LOAD is refused for a dropped phone's sake just when that phone would lose its help" {
  set_time_limit(120s)

  // With 55, a site whose 999 is only a rule still has an emergency number.
  plans = plans_with_999.map(lines => "emergency 55 a 1\n{lines}")
  (current, next) = (each(plans), each(plans))
  with_plan("site a 1\nextensions 1\nsite b 2\nextensions 1", () => {
    register(["a/1", "b/1"])
    expect renumber(current) == "LOADED 2" and receive("b/1") == "REMOVED"
    had_help = can_call_for_help()
    reply = load(next)
    expect renumber(next).starts_with("LOADED ")

    // The dropped phone only matters if nothing breaks at the sites that are in the plan.
    var broken = List<Text>()
    for site in ["a", "b"].filter(it => current.contains("site {it}")) {
      if not next.contains("site {site}") {
        broken.push("every number at {site}")
      } else if has_rule_at(current, site) != has_rule_at(next, site) {
        broken.push("999 for a/1 at {site}")
      }
    }

    if broken.is_empty() and had_help and not can_call_for_help() {
      broken.push("999 for a/1 at b")
    }

    expect reply
      == if broken.is_empty() { "LOADED 3" } else { "BREAKS {broken.size}\n{broken.join("\n")}" }
  })
}

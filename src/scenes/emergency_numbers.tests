// What a plan has to give an emergency number. emergency_calls.tests has what becomes of the call.
import server/scenarios { wait }
import /src/main { with_all_phones, with_new_switch, with_plan, with_saved_plan }
import ./helpers/admin { load, plan_is, renumber, sign_in }
import ./helpers/phones { dial, receive, register, send }
import ./helpers/plans { clinics, desks_for_999, example_plan, two_desks }

with scenarios

test "an emergency number rings on its last digit, even after long pauses" {
  with_plan(clinics, () => {
    register(["north/201", "south/100"])
    expect dial("north/201", "9") == "MORE"
    wait(29s)
    expect send("north/201", "KEY 9") == "MORE"
    wait(29s)
    expect send("north/201", "KEY 9") == "RINGING south/100"
    expect receive("south/100") == "EMERGENCY 999 north/201\nINCOMING 7201"
  })
}

test "renumbering can't hide an emergency number" {
  with_plan(clinics, () => {
    expect renumber("{clinics}\n  rule 9 north 20")
      == "REFUSED line 1: at south, emergency number 999 is hidden by 9, which rings north/20"
  })
}

test "each desk has to be declared and listed once, and a number has one list at a site" {
  with_all_phones(two_desks, () => {
    for second in ["general 100", "general 555", "riverside"] {
      expect load(desks_for_999("general 100 {second}")).starts_with("REFUSED line 1: ")
    }

    expect load("{two_desks}emergency 999 general 100")
      == "REFUSED line 13: at riverside, emergency number 999 already has a different list of desks"
    expect load("{two_desks}emergency 999 general 100 riverside 20") == "LOADED 2"
  })
}

// ## One at every site

// The first line has been moved to the end, which makes 999 riverside's alone.
const misplaced = "{example_plan.cut('\n').1 else ""}emergency 999 general 100"

test "a plan that leaves one site without an emergency number is refused" {
  is_first = each(true, false)
  with_new_switch(() => {
    if not is_first { expect load(example_plan.trim_end()) == "LOADED 1" }
    expect send("admin", "{each("LOAD", "RENUMBER")}\n{misplaced}\nEND")
      == "REFUSED line 2: general has no emergency number, though another site has one"
    expect plan_is(if is_first { "" } else { example_plan.trim_end() })

    mended = misplaced.replace("site riverside", "emergency 999 general 100\nsite riverside")
    expect load(mended) == if is_first { "LOADED 1" } else { "LOADED 2" }
  })
}

test "wherever its emergency lines are, a plan is refused just if some sites have one and some don't" {
  sites = ["west", "east", "mid"]
  has_shared = each(false, true)
  has_own = sites.map(_ => each(false, true))
  var lines: List<Text> = if has_shared { ["emergency 999 west 1"] } else { [] }
  var refusals = List<Text>()
  for at, site in sites {
    lines.push("site {site} {at}")
    if not has_shared and not has_own[at] and has_own.has(true) {
      refusals.push("REFUSED line {lines.size}: {site} has no emergency number")
    }

    if site != "mid" { lines.push("extensions 1") }
    if has_own[at] { lines.push("emergency 7{at} west 1") }
  }

  with_plan(
    clinics,
    () => expect renumber(lines.join("\n")).starts_with(refusals.first() else "LOADED 2"),
  )
}

test "a plan's other mistakes are reported before a site with no emergency number" {
  with_plan(example_plan, () => {
    (line, refusal) = each([
      ("rule 5 nowhere 1", "line 13: there's no site called nowhere"),
      ("extensions 99", "line 12: at riverside, emergency number 999 is hidden by 99, which rings"),
    ])
    expect load("{misplaced}\n{line}").starts_with("REFUSED {refusal}")
  })
}

test "a plan may have no emergency numbers at all" {
  with_plan(example_plan.replace("emergency", "# emergency"), () => {})
}

test "a saved plan that leaves a site without an emergency number still starts, and can be mended" {
  with_saved_plan(misplaced, () => {
    register(["general/100", "general/201", "riverside/201"])
    expect dial("riverside/201", "999") == "RINGING general/100"
    expect dial("general/201", "9") == "FAILED unknown"

    sign_in("admin")
    expect load(misplaced).starts_with("REFUSED line 2: ")
    expect load(example_plan) == "LOADED 2"
  })
}

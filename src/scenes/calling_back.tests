// Which number a caller is shown by, and that it calls back. kept_numbers.tests has that it still
// does after a LOAD.
import tasks
import server/scenarios { close, power_loss, start }
import /src/main { with_all_phones, with_plan }
import ./helpers/admin { load, plan_is, renumber, sign_in }
import ./helpers/phones { answer, dial, expect_lines, receive, register, send, shown_for }
import ./helpers/plans {
  clinics, example_phones, example_plan, marked_prefix, prefix_rule, two_desks,
}

with scenarios

test "a complete number rings at once, and the number that's shown calls back" {
  with_plan(clinics, () => {
    register(["north/201", "south/201"])
    expect dial("north/201", "820") == "MORE"
    expect send("north/201", "KEY 1") == "RINGING south/201"
    expect receive("south/201") == "INCOMING 7201"

    expect send("north/201", "HANGUP") == "OK"
    expect receive("south/201") == "ENDED"
    expect dial("south/201", "7201") == "RINGING north/201"
    expect receive("north/201") == "INCOMING 8201"
  })
}

// At north, 201 is hidden behind 20.
test "a caller whose own number is hidden is called back on their full number" {
  with_plan(clinics, () => {
    register(["north/201", "north/305"])
    expect dial("north/201", "0") == "RINGING north/305"
    expect receive("north/305") == "INCOMING *1*201*"
    expect send("north/305", "HANGUP") == "OK"
    expect receive("north/201") == "ENDED"
    expect dial("north/305", "*1*201*") == "RINGING north/201"
  })
}

test "a desk's call shows a number that reaches just that desk" {
  with_all_phones(two_desks, () => {
    expect dial("general/100", "71201") == "RINGING riverside/201"
    expect receive("riverside/201") == "INCOMING 8100"
  })
}

test "a call that's dialed while a plan loads shows a number that calls back" {
  with_plan(clinics, () => {
    register(["north/305", "south/201"])
    expect dial("north/305", "820") == "MORE"
    replies = simulate(only: [], () => {
      tasks.all(() => load("{clinics}\n  rule 6 north 305"), () => send("north/305", "KEY 1"))
    })

    expect replies == ("LOADED 2", "RINGING south/201")
    number = Text(receive("south/201").trim_prefix("INCOMING "))
    expect number == "7305" or number == "6"
    expect send("south/201", "HANGUP") == "OK" and receive("north/305") == "ENDED"
    expect dial("south/201", number) == "RINGING north/305"
  })
}

test "the example plan works as README.md shows" {
  with_plan(clinics, () => {
    expect renumber(example_plan) == "LOADED 2"
    register(["riverside/201", "general/201"])
    expect dial("riverside/201", "401") == "RINGING general/201"
    expect receive("general/201") == "INCOMING 71201"
    answer("general/201", "riverside/201")
    expect send("general/201", "SAY Ward 2 here") == "OK"
    expect send("riverside/201", "SAY Is bed 4 free?") == "HEARD Ward 2 here\nOK"
    expect send("riverside/201", "HANGUP") == "OK"
    expect receive("general/201") == "HEARD Is bed 4 free?\nENDED"

    expect dial("general/201", "71201") == "RINGING riverside/201"
    expect receive("riverside/201") == "INCOMING 401"
    answer("riverside/201", "general/201")
    expect send("general/201", "SAY Yes, it is") == "OK"
    expect receive("riverside/201") == "HEARD Yes, it is"
    expect send("riverside/201", "HANGUP") == "OK" and receive("general/201") == "ENDED"
  })
}

// ## Marked rules

test "a caller is shown by a marked rule though there's a shorter number, and both call back" {
  with_all_phones(example_plan, () => {
    expect shown_for("general/201", "71201", "riverside/201") == "401"
    expect load(marked_prefix) == "LOADED 2"
    expect shown_for("general/201", "71201", "riverside/201") == "8201"
    for number in ["8201", "401"] {
      expect shown_for("riverside/201", number, "general/201") == "71201"
    }
  })
}

test "of two marked rules, the earlier is shown" {
  with_all_phones(example_plan, () => {
    lines = marked_prefix.replace("general 2XX", "general 2XX shown").lines().map(it => Text(it))
    expect load(lines.join("\n")) == "LOADED 2"
    expect shown_for("general/202", "71201", "riverside/201") == "8202"

    swapped = lines[..9] + [lines[10], lines[9]] + lines[11..]
    expect load(swapped.join("\n")) == "LOADED 3"
    expect shown_for("general/202", "71201", "riverside/201") == "402"
    expect shown_for("general/100", "71201", "riverside/201") == "8100"
  })
}

test "a marked rule may lead to its own site, and changes nothing for other callers or sites" {
  with_all_phones(example_plan, () => {
    expect load(example_plan.replace("# a prefix", "\nrule 5XXX general XXX shown")) == "LOADED 2"
    expect shown_for("general/202", "100", "general/100") == "5202"
    expect shown_for("general/201", "100", "general/100") == "5201"
    expect shown_for("riverside/201", "8100", "general/100") == "71201"
    expect shown_for("riverside/20", "8100", "general/100") == "*11*20*"
    expect shown_for("general/201", "71201", "riverside/201") == "401"
  })
}

test "each desk is shown an emergency caller, and a missed call, by its own site's marks" {
  with_all_phones(example_plan, () => {
    expect load(marked_prefix.replace("999 general 100", "999 general 100 riverside 20"))
      == "LOADED 2"
    expect dial("general/201", "999") == "RINGING general/100"
    expect send("general/100", "HANGUP") == "EMERGENCY 999 general/201\nINCOMING 201\nOK"
    expect receive("riverside/20") == "EMERGENCY 999 general/201\nINCOMING 8201"
    expect send("general/201", "HANGUP") == "RINGING riverside/20\nOK"
    expect_lines([
      ("riverside/20", "ENDED\nMISSED 999 general/201 8201"),
      ("general/100", "MISSED 999 general/201 201"),
    ])
  })
}

fn all_reports() -> List<Text> {
  ["AMBIGUOUS", "HIDDEN", "UNREACHABLE"].flat_map(question => {
    ["general", "riverside"].map(site => send("admin", "{question} {site}"))
  })
}

test "a mark changes no report, outlasts a restart, and can be removed by LOAD" {
  with_all_phones(example_plan, () => {
    reports = all_reports()
    expect load(marked_prefix.trim_end()) == "LOADED 2"
    expect all_reports() == reports

    for phone in example_phones { close(phone) }
    close("admin")
    power_loss()
    start([])
    sign_in("admin")
    register(example_phones)
    expect plan_is(marked_prefix.trim_end())
    expect shown_for("general/201", "71201", "riverside/201") == "8201"

    expect load(example_plan) == "LOADED 3"
    expect shown_for("general/201", "71201", "riverside/201") == "401"
  })
}

test "only a rule can be marked, and only by the one word" {
  with_all_phones(example_plan, () => {
    for extra in ["show", "shown shown"] {
      expect load(example_plan.replace(prefix_rule, "{prefix_rule} {extra}"))
        == "REFUSED line 10: this isn't a site, extensions, rule or emergency line"
    }

    expect load(example_plan.replace("2222 riverside 20", "2222 riverside 20 shown"))
      == "REFUSED line 12: each desk needs a site and an extension"
    expect load(marked_prefix) == "LOADED 2"
  })
}

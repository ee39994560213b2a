// What a new plan does to a phone that's dialing or ringing. emergency_calls.tests has what it does
// to a call that waits for a desk.
import server/scenarios { wait }
import /src/main { with_plan }
import ./helpers/admin { load, renumber }
import ./helpers/phones { dial, receive, register, send }
import ./helpers/plans { clinics, larger }

with scenarios

test "keys that were dialed before a new plan are read by it" {
  with_plan(clinics, () => {
    register(["north/305", "south/201"])
    expect dial("north/305", "8") == "MORE"
    expect load(larger) == "LOADED 2"
    expect receive("north/305") == ""
    for key in "44".chars { expect send("north/305", "KEY {key}") == "MORE" }
    expect send("north/305", "KEY 4") == "FAILED offline"

    expect dial("north/305", "82") == "MORE"
    expect renumber(clinics.replace("rule 8XXX", "rule 6XXX")) == "LOADED 3"
    expect send("north/305", each("KEY 0", "KEY #")) == "FAILED unknown"
    expect receive("south/201") == ""
  })
}

test "keys that a new plan makes complete ring at once" {
  with_plan(clinics, () => {
    register(["north/305", "north/20"])
    (keys, reply, next, heading) = each([
      ("20", "WAITING", clinics.replace("20 201", "20"), ""),
      ("9", "MORE", clinics.replace("999 south 100", "9 north 20"), "EMERGENCY 9 north/305\n"),
    ])
    expect dial("north/305", keys) == reply
    expect renumber(next) == "LOADED 2"
    expect receive("north/305") == "RINGING north/20"
    expect receive("north/20") == "{heading}INCOMING 0"
  })
}

test "keys that a new plan makes the start of an emergency number get the full pause" {
  with_plan(clinics, () => {
    register(["north/305", "south/100"])
    expect dial("north/305", "20") == "WAITING"
    expect renumber(clinics.replace("20 201", "").replace("999 south", "202 south")) == "LOADED 2"
    wait(29s)
    expect send("north/305", "KEY 2") == "RINGING south/100"
  })
}

test "keys that a new plan makes a number keep the time that they were given" {
  with_plan(clinics, () => {
    register(["north/305", "north/20", "south/201"])
    expect dial("north/305", "82") == "MORE"
    expect renumber(clinics.replace("rule 0", "rule 82 north 20\nrule 0")) == "LOADED 2"
    wait(29s)
    expect send("north/305", "KEY 0\nKEY 1") == "MORE\nRINGING south/201"
  })
}

test "a call that's ringing outlasts a new plan, even one that drops either end" {
  with_plan(clinics, () => {
    register(["north/305", "south/201"])
    expect dial("north/305", "8201") == "RINGING south/201"
    expect receive("south/201") == "INCOMING 7305"
    (next, to_caller, to_callee) = each([
      (larger, "", ""),
      (clinics.replace("201 305", "201"), "REMOVED", ""),
      (clinics.replace("100 201", "100"), "", "REMOVED"),
    ])
    expect renumber(next) == "LOADED 2"
    expect receive("north/305") == to_caller and receive("south/201") == to_callee

    expect send("south/201", "ANSWER") == "CONNECTED"
    expect send("north/305", "SAY hello") == "CONNECTED\nOK"
    expect receive("south/201") == "HEARD hello"
  })
}

// Which desk an emergency call rings, how it waits, and who's told. slow_phones.tests has the
// callers and desks that are backed up.
import tasks
import server/scenarios { close, wait, write_bytes }
import /src/main { with_all_phones, with_plan }
import ./helpers/admin { drop_by, load, renumber }
import ./helpers/phones {
  answer, connect_call, connect_emergency_call, dial, expect_lines, receive, register, send,
}
import ./helpers/plans { example_plan, marked_prefix, two_desks }

with scenarios

// ## The queue

// riverside/201 ends up talking to general/100, and general/201 to riverside/20.
fn occupy_both_desks() {
  expect dial("riverside/201", "999") == "RINGING general/100"
  expect_lines([("general/100", "EMERGENCY 999 riverside/201\nINCOMING 71201")])
  answer("general/100", "riverside/201")

  expect dial("general/201", "999") == "RINGING riverside/20"
  expect_lines([("riverside/20", "EMERGENCY 999 general/201\nINCOMING 401")])
  answer("riverside/20", "general/201")
}

// riverside/9991 ends up ringing riverside/20, with general/202 queued behind it.
fn queue_two_calls_and_free_a_desk() {
  occupy_both_desks()
  for caller in ["riverside/9991", "general/202"] {
    expect dial(caller, "999") == "QUEUED"
    expect_lines([
      ("general/100", "HOLDING 999 {caller}"),
      ("riverside/20", "HOLDING 999 {caller}"),
    ])
  }

  expect send("riverside/20", "HANGUP") == "OK\nEMERGENCY 999 riverside/9991\nINCOMING *11*9991*"
  expect_lines([("general/201", "ENDED"), ("riverside/9991", "RINGING riverside/20")])
}

test "emergency calls ring the first free desk, and then queue for the next that comes free" {
  with_all_phones(two_desks, queue_two_calls_and_free_a_desk)
}

test "a queued caller is busy and can't talk, and if it gives up, each desk can call it back" {
  with_all_phones(two_desks, () => {
    queue_two_calls_and_free_a_desk()
    expect send("general/202", "SAY help") == "ERR not_connected"
    expect send("general/202", "DIAL\nKEY 9\nANSWER")
      == "ERR not_idle\nERR not_dialing\nERR not_ringing"
    expect dial("general/201", "0") == "FAILED busy"
    expect send("general/202", "HANGUP") == "OK"
    expect_lines([
      ("general/100", "MISSED 999 general/202 0"),
      ("riverside/20", "MISSED 999 general/202 402"),
    ])

    expect send("general/100", "HANGUP") == "OK"
    expect dial("general/100", "0") == "RINGING general/202"
  })
}

test "a desk whose own dialing ends is rung for the call that's waiting" {
  with_all_phones(two_desks, () => {
    expect dial("riverside/20", "222") == "MORE"
    expect dial("riverside/201", "2222") == "QUEUED"
    expect receive("riverside/20") == "HOLDING 2222 riverside/201"
    (command, reply) = each([
      ("KEY 2\n", "FAILED offline"),
      ("KEY 5\n", "FAILED unknown"),
      ("KEY #\n", "FAILED incomplete"),
      ("HANGUP\n", "OK"),
      ("", "FAILED incomplete"),
    ])
    expect write_bytes("riverside/20", command, 30s).bytes()
      == "{reply}\nEMERGENCY 2222 riverside/201\nINCOMING *11*201*\n"
    expect_lines([("riverside/201", "RINGING riverside/20")])
  })
}

test "as a desk hangs up, calls that are dialed at that moment don't get it before one that waits" {
  with_all_phones(two_desks, () => {
    connect_call("general/201", "*11*20*", "riverside/20")
    expect dial("riverside/201", "2222") == "QUEUED"
    expect dial("riverside/9991", "222") == "MORE" and dial("general/202", "*11*20") == "MORE"
    expect receive("riverside/20") == "HOLDING 2222 riverside/201"
    requests = [("riverside/20", "HANGUP"), ("riverside/9991", "KEY 2"), ("general/202", "KEY *")]
    replies = simulate(only: [], () => tasks.map(requests, ((phone, line)) => send(phone, line)))

    expect replies[1..] == ["QUEUED", "FAILED busy"]
    expect replies[0].contains("OK\nEMERGENCY 2222 riverside/201\nINCOMING *11*201*")
    expect replies[0].count("HOLDING 2222 riverside/9991") == 1
    expect receive("riverside/201") == "RINGING riverside/20"
  })
}

test "a desk that connects is rung for the call that's waiting" {
  with_all_phones(two_desks, () => {
    close("riverside/20")
    expect send("general/100", "DIAL") == "DIALTONE"
    expect dial("general/201", "999") == "QUEUED"
    expect send("riverside/20", "REGISTER riverside 20")
      == "REGISTERED riverside/20\nEMERGENCY 999 general/201\nINCOMING 401"
    expect receive("general/201") == "RINGING riverside/20"
  })
}

// ## Desks that decline or disconnect

test "a call that's declined goes round its desks, and fails once they've all disconnected" {
  with_all_phones(two_desks, () => {
    expect dial("general/201", "999") == "RINGING general/100"
    expect send("general/100", "HANGUP") == "EMERGENCY 999 general/201\nINCOMING 201\nOK"
    expect send("riverside/20", "HANGUP") == "EMERGENCY 999 general/201\nINCOMING 401\nOK"
    expect_lines([
      ("general/100", "EMERGENCY 999 general/201\nINCOMING 201"),
      ("general/201", "RINGING riverside/20\nRINGING general/100"),
    ])

    close("general/100")
    expect receive("general/201") == "RINGING riverside/20"
    close("riverside/20")
    expect receive("general/201") == "FAILED offline"
  })
}

test "a call whose desk disconnects keeps its place in the queue" {
  with_all_phones(two_desks, () => {
    expect send("riverside/20", "DIAL") == "DIALTONE"
    expect dial("general/201", "999") == "RINGING general/100"
    expect dial("general/202", "999") == "QUEUED"
    close("general/100")
    expect receive("general/201") == "QUEUED"
    expect send("riverside/20", "HANGUP")
      == "HOLDING 999 general/202\nHOLDING 999 general/201\nOK\nEMERGENCY 999 general/201\nINCOMING 401"
  })
}

test "a lone desk that declines rings again, until the caller gives up" {
  with_all_phones(two_desks, () => {
    ring = "EMERGENCY 2222 riverside/201\nINCOMING *11*201*"
    expect dial("riverside/201", "2222") == "RINGING riverside/20"
    expect_lines([("riverside/20", ring)])
    expect send("riverside/20", "HANGUP") == "OK\n{ring}"
    expect_lines([("riverside/201", "RINGING riverside/20")])

    expect send("riverside/201", "HANGUP") == "OK"
    expect_lines([("riverside/20", "ENDED\nMISSED 2222 riverside/201 *11*201*")])
    expect dial("riverside/20", "2222") == "FAILED offline"
  })
}

test "a call that has been answered ends with its desk's connection, though another desk is free" {
  with_plan(two_desks, () => {
    register(["general/100", "riverside/20", "general/201"])
    connect_emergency_call("general/201", "999", "general/100")
    expect send("admin", "DISCONNECT general 100") == "OK"
    expect receive("general/201") == "ENDED" and receive("riverside/20") == ""
  })
}

// ## Desks that don't answer

test "after fifteen seconds, a call moves to the next free desk" {
  with_all_phones(two_desks, () => {
    wait(each(0s, 7s))
    expect dial("general/201", "999") == "RINGING general/100"
    wait(14s)
    expect_lines([("general/100", "EMERGENCY 999 general/201\nINCOMING 201")])
    wait(500ms)
    expect_lines([
      ("general/100", "ENDED"),
      ("riverside/20", "EMERGENCY 999 general/201\nINCOMING 401"),
      ("general/201", "RINGING riverside/20"),
    ])

    expect send("riverside/20", "HANGUP") == "OK"
    expect_lines([
      ("general/100", "EMERGENCY 999 general/201\nINCOMING 201"),
      ("general/201", "RINGING general/100"),
    ])
  })
}

// general/201 ends up waiting while it rings general/100, and riverside/20 talks to general/202.
fn ring_for_too_long() {
  connect_call("general/202", "*11*20*", "riverside/20")
  expect dial("general/201", "999") == "RINGING general/100"
  expect_lines([("general/100", "EMERGENCY 999 general/201\nINCOMING 201")])
  wait(15s)
  expect_lines([("riverside/20", "HOLDING 999 general/201")])
}

test "a call that has rung for too long is held once, and fails when its last desk disconnects" {
  with_all_phones(two_desks, () => {
    ring_for_too_long()
    close("general/100")
    expect_lines([("general/201", "QUEUED")], gone: ["general/100"])
    close("riverside/20")
    expect receive("general/201") == "FAILED offline"
  })
}

test "a desk that has rung for too long may still answer, and then keeps the call" {
  with_all_phones(two_desks, () => {
    ring_for_too_long()
    expect send("general/100", "ANSWER") == "CONNECTED"
    expect send("riverside/20", "HANGUP") == "OK"
    expect send("general/201", "HANGUP") == "CONNECTED\nOK"
    expect_lines([("general/100", "ENDED"), ("general/202", "ENDED")])
  })
}

test "a desk that a call moves on from goes to the next call that's waiting" {
  with_all_phones(two_desks, () => {
    ring_for_too_long()
    expect dial("riverside/201", "999") == "QUEUED"
    expect_lines([
      ("general/100", "HOLDING 999 riverside/201"),
      ("riverside/20", "HOLDING 999 riverside/201"),
    ])
    expect send("general/202", "HANGUP") == "OK"
    expect_lines([
      ("riverside/20", "ENDED\nEMERGENCY 999 general/201\nINCOMING 401"),
      ("general/201", "RINGING riverside/20"),
      ("general/100", "ENDED\nEMERGENCY 999 riverside/201\nINCOMING 71201"),
      ("riverside/201", "RINGING general/100"),
    ])
  })
}

// ## Desks that call for help

test "a desk that dials its own emergency number rings another desk, if there is one" {
  with_all_phones(two_desks, () => {
    expect dial("riverside/20", "2222") == "FAILED offline"
    expect dial("general/100", "999") == "RINGING riverside/20"
    expect_lines([("riverside/20", "EMERGENCY 999 general/100\nINCOMING 8100")])
  })
}

test "two desks that dial their own number at once are both queued, and either can hang up to answer" {
  with_all_phones(two_desks, () => {
    desks = ["general/100", "riverside/20"]
    for desk in desks { expect dial(desk, "99") == "MORE" }
    replies = simulate(only: [], () => tasks.map(desks, desk => send(desk, "KEY 9")))
    for at, reply in replies {
      expect reply.lines().sorted().join(", ") == "HOLDING 999 {desks[1 - at]}, QUEUED"
    }

    wait(1m)
    expect_lines([])
    (desk, caller, shown, callback) = each([
      ("general/100", "riverside/20", "*11*20*", "8100"),
      ("riverside/20", "general/100", "8100", "*11*20*"),
    ])
    expect send(desk, "HANGUP\nANSWER") == "OK\nEMERGENCY 999 {caller}\nINCOMING {shown}\nCONNECTED"
    expect_lines([(caller, "MISSED 999 {desk} {callback}\nRINGING {desk}\nCONNECTED")])
  })
}

// ## A new plan during a call

test "a new plan stops no ringing, even if it takes the call's desks away" {
  with_all_phones(two_desks, () => {
    ring_for_too_long()
    expect renumber(two_desks.replace("emergency 999", "emergency 112")) == "LOADED 2"
    expect send("general/202", "HANGUP") == "OK"
    expect_lines([("riverside/20", "ENDED")])
    expect send("general/100", "HANGUP") == "OK"
    expect_lines([("general/201", "FAILED offline")])
  })
}

test "a queued call follows the plan in force, even from a dropped phone" {
  with_all_phones(two_desks, () => {
    close("riverside/20")
    expect dial("general/201", "100") == "RINGING general/100"
    expect receive("general/100") == "INCOMING 201"
    dropped = two_desks.replace("20 201 9991", "20 9991")
    drop_by(dropped)
    expect dial("riverside/201", "999") == "QUEUED"
    expect_lines([("general/100", "HOLDING 999 riverside/201")], gone: ["riverside/20"])

    if each(true, false) {
      expect load(dropped.replace("100 riverside 20", "100 riverside 20 general 202")) == "LOADED 3"
      expect_lines(
        [
          ("general/202", "EMERGENCY 999 riverside/201\nINCOMING removed riverside/201"),
          ("riverside/201", "RINGING general/202"),
        ],
        gone: ["riverside/20"],
      )
    } else {
      expect renumber(dropped.replace("emergency 999", "emergency 112")) == "LOADED 3"
      expect_lines([("riverside/201", "FAILED offline")], gone: ["riverside/20"])
    }
  })
}

test "a call that's waiting gets a new desk before one that the same plan completes" {
  with_all_phones(two_desks, () => {
    expect send("riverside/20", "DIAL") == "DIALTONE"
    expect dial("riverside/201", "2222") == "QUEUED"
    expect dial("general/201", "7") == "MORE"
    next = two_desks
      .replace("71XXX riverside XXX", "7 general 202")
      .replace("2222 riverside 20", "2222 riverside 20 general 202")
    expect renumber(next) == "LOADED 2"
    expect receive("riverside/201") == "RINGING general/202"
    expect receive("general/201") == "FAILED busy"
  })
}

// ## Missed calls

test "a desk is told of a missed call before it's rung for the next" {
  with_all_phones(two_desks, () => {
    queue_two_calls_and_free_a_desk()
    close("riverside/9991")
    expect_lines(
      [
        ("general/100", "MISSED 999 riverside/9991 *11*9991*"),
        ("riverside/20", "ENDED\nMISSED 999 riverside/9991 *11*9991*"),
        ("riverside/20", "EMERGENCY 999 general/202\nINCOMING 402"),
        ("general/202", "RINGING riverside/20"),
      ],
      gone: ["riverside/9991"],
    )
  })
}

test "a desk that answers an ordinary call instead is told of the missed one, and keeps talking" {
  with_plan(example_plan, () => {
    register(["general/100", "general/201", "general/202"])
    expect dial("general/201", "100") == "RINGING general/100"
    expect dial("general/202", "999") == "QUEUED"
    expect receive("general/100") == "INCOMING 201\nHOLDING 999 general/202"
    answer("general/100", "general/201")

    expect send("admin", "DISCONNECT general 202") == "OK"
    expect receive("general/100") == "MISSED 999 general/202 0"
    expect send("general/201", "SAY hi") == "OK" and receive("general/100") == "HEARD hi"
  })
}

// general/100 is offline, so general/201's call rings the second desk.
fn with_second_desk_ringing(scenario: fn()) {
  with_plan(two_desks, () => {
    register(["general/201", "riverside/20"])
    expect dial("general/201", "999") == "RINGING riverside/20"
    expect receive("riverside/20") == "EMERGENCY 999 general/201\nINCOMING 401"
    scenario()
  })
}

test "the desk that's ringing gets one MISSED, whether or not it's still listed" {
  with_second_desk_ringing(() => {
    match each("no new plan", "off the list", "new number") {
      "off the list" => expect load(example_plan) == "LOADED 2"
      "new number" => expect renumber(two_desks.replace("999 general", "112 general")) == "LOADED 2"
      else => {}
    }

    match each("hangs up", "closes", "is disconnected") {
      "hangs up" => expect send("general/201", "HANGUP") == "OK"
      "closes" => close("general/201")
      else => expect send("admin", "DISCONNECT general 201") == "OK"
    }

    expect receive("riverside/20") == "ENDED\nMISSED 999 general/201 401"
  })
}

test "a desk that's no longer listed is given the callback of the plan in force" {
  with_second_desk_ringing(() => {
    (next, callback) =
      each([(marked_prefix, "8201"), (example_plan.replace("100 201 202", "100 202"), "removed")])
    expect renumber(next) == "LOADED 2"
    close("general/201")
    expect receive("riverside/20") == "ENDED\nMISSED 999 general/201 {callback}"
  })
}

test "a ringing desk that has left the plan gets no MISSED, and the listed desks get theirs" {
  with_second_desk_ringing(() => {
    next = example_plan.replace("20 201 9991", "201 9991").replace("emergency 2222", "#")
    expect renumber(next) == "LOADED 2" and receive("riverside/20") == "REMOVED"
    register(["general/100"])
    expect send("general/201", "HANGUP") == "OK"
    expect receive("riverside/20") == "ENDED"
    expect receive("general/100") == "MISSED 999 general/201 201"
  })
}

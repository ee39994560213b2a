// When a number rings, and why dialing fails. emergency_numbers.tests has the numbers for help.
import tasks
import server/scenarios { wait }
import /src/main { with_plan }
import ./helpers/phones { dial, receive, register, replies_to, send }
import ./helpers/plans { clinics, example_plan }

with scenarios

test "a number that a digit could change is called after four seconds, or at #" {
  with_plan(clinics, () => {
    register(["north/305", "north/20", "north/201"])
    expect dial("north/305", "20") == "WAITING"
    wait(3500ms)
    expect receive("north/305") == ""
    match each("pause", "#", "digit") {
      "pause" => {
        wait(500ms)
        expect receive("north/305") == "RINGING north/20"
      }
      "#" => expect send("north/305", "KEY #") == "RINGING north/20"
      else => expect send("north/305", "KEY 1") == "RINGING north/201"
    }
  })
}

test "a call that fails says why, and the keys after it start nothing" {
  with_plan(clinics, () => {
    register(["north/305"])
    (keys, reason) = each([
      ("5", "unknown"),
      ("82#", "incomplete"),
      ("#", "incomplete"),
      ("8201", "offline"),
      ("305", "busy"),
    ])
    expect dial("north/305", keys) == "FAILED {reason}"
    expect send("north/305", "KEY 9") == "ERR not_dialing"
  })
}

test "dialing that's abandoned ends after thirty seconds, and until then the phone is busy" {
  with_plan(clinics, () => {
    register(["north/305", "north/20"])
    expect dial("north/305", "8") == "MORE"
    expect send("north/305", "DIAL") == "ERR not_idle"
    expect dial("north/20", "305") == "FAILED busy"
    wait(30s)
    expect receive("north/305") == "FAILED incomplete"
    expect dial("north/20", "305") == "RINGING north/305"
  })
}

test "when several phones call one at once, only one rings it" {
  with_plan(clinics, () => {
    callers = ["north/20", "north/201", "south/201"]
    register(["south/100", "north/20", "north/201", "south/201"])
    replies = simulate(only: [], () => tasks.map_index(3, i => dial(callers[i], "*2*100*")))
    expect replies.sorted() == ["FAILED busy", "FAILED busy", "RINGING south/100"]
    expect receive("south/100").lines().size == 1
  })
}

const short_codes = "{example_plan}rule 5 general 202\nrule 55 general 202\nrule 6 general 0"

test "a number waits for a longer one to the same phone, and a rule never leads to another rule" {
  with_plan(short_codes, () => {
    register(["riverside/201", "general/202"])
    expect replies_to("riverside/201", "55") == ["WAITING", "RINGING general/202"]
    expect receive("general/202") == "INCOMING 71201"
    expect send("riverside/201", "HANGUP") == "OK"

    // At general, 0 is a short code and not an extension.
    expect dial("riverside/201", "6") == "FAILED unknown"
    expect send("admin", "UNREACHABLE riverside")
      == "OK 2\n6 on line 15 leads to no phone\nriverside/9991 has no number but *11*9991*"
  })
}

// What a phone can still do once it has left the plan. kept_numbers.tests has that a LOAD can't
// take that away.
import tasks
import server/scenarios { close, wait }
import /src/main { with_all_phones, with_plan }
import ./helpers/admin { drop_by, load, renumber }
import ./helpers/phones { connect_emergency_call, dial, receive, register, replies_to, send }
import ./helpers/plans { clinics, example_plan, without_phone, without_site }

with scenarios

test "renumbering can remove a phone, which keeps its call but can't make an ordinary one" {
  with_plan(clinics, () => {
    register(["north/305", "south/100"])
    connect_emergency_call("north/305", "999", "south/100")
    expect renumber(clinics.replace("201 305", "201")) == "LOADED 2"
    expect send("north/305", "SAY help") == "REMOVED\nOK"
    expect send("south/100", "HANGUP") == "HEARD help\nOK"
    expect receive("north/305") == "ENDED"

    expect dial("north/305", "8100") == "FAILED removed"
    expect dial("south/100", "73") == "FAILED unknown"
  })
}

test "a phone whose whole site has been dropped is told so if no emergency number is left for it" {
  with_plan(clinics, () => {
    register(["north/305"])
    expect renumber("site south 2\nextensions 100\nemergency 999 south 100") == "LOADED 2"
    expect receive("north/305") == "REMOVED"
    expect dial("north/305", "9") == "FAILED removed"
  })
}

test "a phone whose site is gone is refused at the first key that leads to no emergency number" {
  with_all_phones(example_plan, () => {
    drop_by(without_site)
    expect dial("riverside/201", "999") == "RINGING general/100"
    expect send("riverside/201", "HANGUP") == "OK"
    expect replies_to("riverside/201", each("2", "*", "#")) == ["FAILED removed"]
    expect replies_to("riverside/201", each("99#", "998")) == ["MORE", "MORE", "FAILED removed"]
  })
}

test "a dropped extension that's declared again stays with its old connection" {
  with_plan(example_plan, () => {
    register(["riverside/201", "general/201"])
    expect renumber(without_phone) == "LOADED 2" and load(example_plan) == "LOADED 3"
    expect receive("riverside/201") == "REMOVED"
    expect send("newcomer", "REGISTER riverside 201") == "ERR taken"
    expect dial("riverside/201", "401") == "RINGING general/201"
    expect receive("general/201") == "INCOMING 71201"
  })
}

// ## Calling for help

test "a dropped phone can call for help, and the desk is shown no number" {
  with_all_phones(example_plan, () => {
    drop_by(each(without_phone, without_site))
    expect replies_to("riverside/201", "999") == ["MORE", "MORE", "RINGING general/100"]
    expect receive("general/100") == "EMERGENCY 999 riverside/201\nINCOMING removed riverside/201"
    expect send("general/100", "ANSWER") == "CONNECTED"
    expect receive("riverside/201") == "CONNECTED"
    expect send("riverside/201", "SAY help") == "OK"
    expect receive("general/100") == "HEARD help"
  })
}

test "a dropped phone can dial its site's emergency number, but no other number for a desk" {
  with_all_phones(example_plan, () => {
    drop_by(without_phone)
    expect replies_to("riverside/201", "2222") == ["MORE", "MORE", "MORE", "RINGING riverside/20"]
    expect receive("riverside/20") == "EMERGENCY 2222 riverside/201\nINCOMING removed riverside/201"
    expect send("riverside/201", "HANGUP") == "OK"

    expect replies_to("riverside/201", "8100") == ["MORE", "MORE", "MORE", "FAILED removed"]
    expect dial("riverside/201", "*10*100*") == "FAILED removed"
    expect receive("general/100") == ""
    expect receive("riverside/20") == "ENDED\nMISSED 2222 riverside/201 removed"
  })
}

test "a dropped phone's call is queued while the desk is busy, and fails once it's offline" {
  with_all_phones(example_plan, () => {
    drop_by(each(without_phone, without_site))
    expect dial("general/201", "100") == "RINGING general/100"
    expect dial("riverside/201", "999") == "QUEUED"
    close("general/100")
    wait(1s)
    expect receive("riverside/201") == "FAILED offline"
    expect dial("riverside/201", "999") == "FAILED offline"
  })
}

test "an emergency call goes through if the phone is dropped between its keys" {
  with_all_phones(example_plan, () => {
    expect replies_to("riverside/201", "99") == ["MORE", "MORE"]
    drop_by(each(without_phone, without_site))
    wait(5s)
    expect send("riverside/201", "KEY 9") == "RINGING general/100"
    expect receive("general/100") == "EMERGENCY 999 riverside/201\nINCOMING removed riverside/201"
  })
}

test "when several dropped phones call for help at once, the desk is shown the one that rings it" {
  with_all_phones(example_plan, () => {
    drop_by(without_site)
    callers = ["riverside/201", "riverside/20", "riverside/9991"]
    for caller in callers[1..] { expect receive(caller) == "REMOVED" }
    replies = simulate(only: [], () => tasks.map_index(3, i => dial(callers[i], "999")))
    expect replies.sorted() == ["QUEUED", "QUEUED", "RINGING general/100"]
    winner = replies.find("RINGING general/100") else panic("one of them rang")
    lines = receive("general/100").lines()
    expect lines[..2].join("\n")
      == "EMERGENCY 999 {callers[winner]}\nINCOMING removed {callers[winner]}"
    expect lines[2..].sorted().join("\n")
      == callers
        .filter(it => it != callers[winner])
        .map(it => "HOLDING 999 {it}")
        .sorted()
        .join("\n")
  })
}

// Who hears a message. slow_phones.tests has what happens when they don't keep up.
import tasks
import server/scenarios { close }
import /src/main { with_plan }
import ./helpers/phones {
  connect_call, connect_emergency_call, dial, flood, receive, register, send,
}
import ./helpers/plans { clinics, two_desks }

with scenarios

test "phones that talk at once each hear only their own call, in order" {
  with_plan(clinics, () => {
    phones = ["north/201", "south/201", "north/305", "south/100"]
    register(phones)
    connect_call("north/201", "8201", "south/201")
    connect_emergency_call("north/305", "999", "south/100")

    replies = simulate(only: [], () => {
      tasks.map_index(4, i => send(phones[i], "SAY one from {i}\nSAY two from {i}"))
    })

    for i, other in [1, 0, 3, 2] {
      lines = replies[i].lines()
      expect lines.count(line => line == "OK") == 2
      expect lines.filter(line => line != "OK").join(",")
        == "HEARD one from {other},HEARD two from {other}"
    }
  })
}

test "a message may have accents, but not a tab or a mark that changes the direction of text" {
  with_plan(two_desks, () => {
    register(["general/100", "riverside/20", "general/201"])
    connect_emergency_call("general/201", "999", "general/100")
    for message in ["a\tb", "a\u{202E}b"] {
      expect send("general/201", "SAY {message}") == "ERR bad_command"
    }

    expect send("general/201", "SAY café") == "OK" and receive("general/100") == "HEARD café"
  })
}

test "a message for a call that has ended doesn't go to the next caller" {
  with_plan(clinics, () => {
    register(["north/201", "north/305", "south/100"])
    connect_emergency_call("north/201", "999", "south/100")
    expect send("north/201", "HANGUP") == "OK"
    expect dial("north/305", "999") == "RINGING south/100"

    expect send("south/100", "SAY private")
      == "ENDED\nEMERGENCY 999 north/305\nINCOMING 7305\nERR not_connected"
    expect send("north/305", "ANSWER") == "ERR not_ringing"
  })
}

test "a phone that takes over an extension gets nothing that was meant for the last one" {
  with_plan(clinics, () => {
    register(["north/201", "south/100"])
    connect_emergency_call("north/201", "999", "south/100")
    _ = flood("north/201")
    close("south/100")
    expect receive("north/201") == "ENDED"

    expect send("next", "REGISTER south 100") == "REGISTERED south/100"
    expect send("north/201", "SAY private") == "ERR not_connected"
    expect receive("next") == ""
  })
}

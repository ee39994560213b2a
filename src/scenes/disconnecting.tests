// DISCONNECT, and what becomes of an extension once it has been freed.
import tasks
import server/scenarios { connect_to, wait, write_bytes }
import /src/main { with_all_phones, with_plan }
import ./helpers/admin { drop_by, sign_in }
import ./helpers/phones { connect_call, dial, key_lines, receive, register, send }
import ./helpers/plans { example_plan, two_desks, without_phone, without_site }
import ./helpers/slow_phone { Seconds, SlowPhone, back_up, missed_999 }

with scenarios

test "a desk that has lost its network can be disconnected, and come back" {
  with_plan(two_desks, () => {
    register(["general/201", "riverside/20"])
    dead = SlowPhone.register("general/100")
    expect dial("general/201", "999") == "RINGING general/100"
    expect send("admin", "DISCONNECT general 100") == "OK"
    expect dead.read_all() == "EMERGENCY 999 general/201\nINCOMING 201\n" and dead.is_closed()
    expect receive("general/201") == "RINGING riverside/20"
    expect receive("riverside/20") == "EMERGENCY 999 general/201\nINCOMING 401"
    register(["general/100"])

    expect send("admin", "DISCONNECT general 201") == "OK"
    expect receive("riverside/20") == "ENDED\nMISSED 999 general/201 401"
    expect receive("general/100") == "MISSED 999 general/201 201"
  })
}

test "DISCONNECT leaves its administrator connected, unless it isn't a command" {
  with_plan(example_plan, () => {
    for phone in ["general 202", "nowhere 1", "General 2X"] {
      expect send("admin", "DISCONNECT {phone}") == "ERR not_connected"
    }

    expect send("admin", "SHOW").starts_with("OK ")
    reply = write_bytes("admin", "DISCONNECT {each("general", "general 100 now")}\n", 1s)
    expect reply.bytes() == "ERR bad_command\n" and reply.is_closed()
  })
}

test "only an administrator can disconnect a phone" {
  with_all_phones(example_plan, () => {
    connect_to("stranger", 9000)
    expect send("stranger", "DISCONNECT general 100") == "ERR denied"
    expect send("newcomer", "DISCONNECT general 100") == "ERR register_first"
    expect send("general/201", "DISCONNECT general 100") == "ERR bad_command"
    expect dial("general/201", "999") == "RINGING general/100"
  })
}

test "a dropped phone can be disconnected" {
  with_all_phones(example_plan, () => {
    drop_by(each(without_phone, without_site))
    expect dial("riverside/201", "999") == "RINGING general/100"
    expect send("admin", "DISCONNECT riverside 201") == "OK"
    expect receive("general/100").ends_with("ENDED\nMISSED 999 riverside/201 removed")
    expect write_bytes("riverside/201", "", 1s).is_closed()
    expect send("admin", "DISCONNECT riverside 201") == "ERR not_connected"
  })
}

test "the commands that were held back when a phone was disconnected are never run" {
  with_plan(example_plan, () => {
    register(["general/201"])
    (slow, _) = back_up()
    expect slow.chatter(2_000) < 1_900
    expect send("admin", "DISCONNECT riverside 201") == "OK"
    _ = slow.read_all()
    expect receive("general/201") == "ENDED"
  })
}

test "when two administrators disconnect a phone at once, one of them does" {
  with_all_phones(example_plan, () => {
    connect_call("general/201", "71201", "riverside/201")
    for i in 0..2 { sign_in("admin{i}") }
    replies = simulate(only: [], () => {
      tasks.map_index(2, i => send("admin{i}", "DISCONNECT riverside 201"))
    })

    expect replies.sorted() == ["ERR not_connected", "OK"]
    expect receive("general/201") == "ENDED"
  })
}

// ## The extension's next connection

type Lag = caught_up | backed_up | held_back
type Afterward = says | hangs_up | begins_a_line | reads | stops_sending | pause(Seconds)
type Afterwards = List<Afterward> where it.size <= 5

test "once an extension is freed, its old connection can neither affect the next nor get its lines" (
  lag: Lag,
  leaves_by_itself: Bool,
  steps: Afterwards,
) {
  set_time_limit(120s)
  with_plan(example_plan, () => {
    register(["general/201"])
    (earlier, _) = back_up()
    match lag {
      :caught_up => _ = earlier.read_all()
      :backed_up => {}
      :held_back => expect earlier.chatter(2_000) < 2_000
    }

    if leaves_by_itself and lag is not :held_back {
      earlier.stop_sending()
    } else {
      expect send("admin", "DISCONNECT riverside 201") == "OK"
    }

    expect receive("general/201") == "ENDED"
    register(["riverside/201"])
    connect_call("general/201", "71201", "riverside/201")
    for step in steps + [:reads] {
      expect send("general/201", "SAY private") == "OK"
      match step {
        :says => _ = Net.write(earlier.socket, "SAY stale\n")
        :hangs_up => _ = Net.write(earlier.socket, "HANGUP\n")
        :begins_a_line => _ = Net.write(earlier.socket, "HANG")
        :reads => expect not earlier.read_all().contains("private")
        :stops_sending => earlier.stop_sending()
        :pause(seconds) => wait(Duration.from_seconds(seconds), jumps: 2)
      }

      expect send("riverside/201", "SAY fresh") == "HEARD private\nOK"
      expect receive("general/201") == "HEARD fresh"
    }

    expect send("third", "REGISTER riverside 201") == "ERR taken"
  })
}

test "when a phone dials as it's disconnected and replaced, the new connection starts clean" {
  with_plan(example_plan, () => {
    register(["general/100"])
    earlier = SlowPhone.register("riverside/201")
    earlier.write("DIAL\n{key_lines("99")}")
    connect_to("next", 8090)
    (_, reply, greeting) = simulate(only: [], () => {
      tasks.all(
        () => Net.write(earlier.socket, "KEY 9\n" + "?\n".repeat(5)),
        () => send("admin", "DISCONNECT riverside 201"),
        () => send("next", "REGISTER riverside 201"),
      )
    })

    expect reply == "OK"
    if greeting == "ERR taken" {
      register(["riverside/201"])
    } else {
      expect greeting == "REGISTERED riverside/201"
    }

    // The last key was either run before the phone was disconnected, or never.
    to_desk = receive("general/100")
    expect to_desk == missed_999 or to_desk == ""
    expect dial("general/100", "71201") == "RINGING riverside/201"
  })
}

// Who may load a plan, and how it's read and saved.
import net
import tasks
import server/scenarios { close, connect_to, power_loss, set_disk_fault, start, wait, write_bytes }
import /src/main { with_new_switch, with_plan }
import ./helpers/admin { load, plan_is, sign_in }
import ./helpers/phones { send }
import ./helpers/plans { clinics, example_plan, larger }

with scenarios

test "a new switch has an empty plan, so no phone can register" {
  with_new_switch(() => {
    expect send("admin", "SHOW") == "OK 0"
    expect send("admin", "HIDDEN general") == "ERR no_such_site"
    reply = write_bytes("a", "REGISTER general 100\n", 1s)
    expect reply.bytes() == "ERR no_such_phone\n" and reply.is_closed()
  })
}

test "nobody can see or change the plan without a token" {
  with_plan(clinics, () => {
    (port_number, refusal) = each([(8090, "ERR register_first\n"), (9000, "ERR denied\n")])
    connect_to("stranger", net.Port(port_number))
    opening = each("", "ADMIN wrong\n", "ADMIN \n", "SHOW\n")
    reply = write_bytes("stranger", "{opening}LOAD\n{larger}\nEND\nSHOW\n", 1s)
    expect reply.bytes() == refusal
    expect reply.is_closed() and plan_is(clinics)
  })
}

test "a refused plan leaves the old one in force" {
  with_plan(clinics, () => {
    expect load("{larger} 99")
      == "REFUSED line 1: at south, emergency number 999 is hidden by 99, which rings south/99"
    expect plan_is(clinics)
    expect send("a", "REGISTER south 444") == "ERR no_such_phone"
  })
}

test "a plan that's cut off or too large isn't loaded" {
  with_plan(clinics, () => {
    expect send("admin", "LOAD\n{larger}") == ""
    close("admin")

    sign_in("admin")
    expect load(larger + "\n#{"x".repeat(4_000)}".repeat(263)) == "ERR too_long"
    expect plan_is(clinics)
  })
}

test "a plan's line may have 4,096 bytes, and a longer one closes the connection" {
  with_new_switch(() => {
    expect load(example_plan + "#".repeat(4_096)) == "LOADED 1"
    reply = write_bytes("admin", "LOAD\n{example_plan}{"#".repeat(4_097)}\nEND\n", 1s)
    expect reply.bytes() == "ERR too_long\n" and reply.is_closed()

    close("admin")
    sign_in("admin")
    expect load(example_plan) == "LOADED 2"
  })
}

test "an administrator may pause for up to ten minutes between any two lines of a plan" {
  with_plan(clinics, () => {
    for line in "LOAD\n{larger}".lines() {
      expect not write_bytes("admin", "{line}\n", 100ms).is_closed()
      wait(9m, jumps: 2)
    }

    expect send("admin", "END") == "LOADED 2"
  })
}

test "after a line that isn't a command, an administrator's plan isn't loaded" {
  with_plan(clinics, () => {
    reply = write_bytes("admin", "LOAD NOW\nLOAD\n{larger}\nEND\n", 1s)
    expect reply.bytes() == "ERR bad_command\n"
    expect reply.is_closed() and plan_is(clinics)
  })
}

test "when two administrators give one number to different phones at once, only one does" {
  with_plan(clinics, () => {
    plans = ["{clinics}\n  rule 6 north 20", "{clinics}\n  rule 6 north 305"]
    for i in 0..2 { sign_in("admin{i}") }
    replies = simulate(only: [], () => {
      tasks.map_index(2, i => send("admin{i}", "LOAD\n{plans[i]}\nEND"))
    })

    winner = replies.find("LOADED 2") else panic("neither plan was loaded")
    expect replies[1 - winner] == "ERR conflict" or replies[1 - winner].starts_with("BREAKS 1\n6 ")
    expect plan_is(plans[winner])
  })
}

// ## Failures of the disk

test "a plan that can't be saved isn't put in force" {
  with_plan(clinics, () => {
    set_disk_fault(:full)
    expect load(larger) == "ERR not_saved"
    expect send("a", "REGISTER south 444") == "ERR no_such_phone"

    set_disk_fault(:ok)
    expect load(larger) == "LOADED 2"
    expect send("b", "REGISTER south 444") == "REGISTERED south/444"
  })
}

test "after a save that may have worked, loading the plan again puts it in force" {
  with_plan(clinics, () => {
    set_disk_fault(:error)
    expect load(larger) == "ERR maybe_saved"
    expect send("a", "REGISTER south 444") == "ERR no_such_phone"
    set_disk_fault(:ok)
    expect load(larger) == "LOADED 2"
    expect send("b", "REGISTER south 444") == "REGISTERED south/444"
  })
}

test "whatever fails, a plan that was accepted is kept, and the phones get the one that's shown" {
  with_plan(clinics, () => {
    reply = simulate(() => load(larger))
    power_loss()
    start([])

    was_saved = plan_is(larger)
    expect was_saved or (plan_is(clinics) and reply != "LOADED 2")
    expect send("a", "REGISTER south 444")
      == if was_saved { "REGISTERED south/444" } else { "ERR no_such_phone" }
  })
}

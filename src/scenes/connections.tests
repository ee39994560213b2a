// How a phone registers, and how its connection reads lines.
import tasks
import server/scenarios { checkpoint, close, send_sigterm, wait, write_bytes }
import /src/main { with_plan }
import ./helpers/phones { dial, receive, register, send }
import ./helpers/plans { clinics, example_plan }

with scenarios

// ## Registering

test "an extension has one phone at a time, and each site has its own extensions" {
  with_plan(clinics, () => {
    expect send("a", "REGISTER north 201") == "REGISTERED north/201"
    expect send("b", "REGISTER south 201") == "REGISTERED south/201"
    expect send("c", "REGISTER north 201") == "ERR taken"

    close("a")
    wait(1s)
    expect send("d", "REGISTER north 201") == "REGISTERED north/201"
  })
}

test "commands that are sent along with the registration are answered after it" {
  with_plan(clinics, () => {
    expect send("a", "REGISTER north 201\nDIAL\nKEY 9") == "REGISTERED north/201\nDIALTONE\nMORE"
  })
}

test "when phones register one extension at once, one of them gets it" {
  with_plan(clinics, () => {
    replies = simulate(only: [], () => tasks.map_index(3, i => send("p{i}", "REGISTER north 201")))
    expect replies.sorted() == ["ERR taken", "ERR taken", "REGISTERED north/201"]
  })
}

test "a connection that doesn't begin by registering is closed" {
  with_plan(clinics, () => {
    reply = write_bytes("a", "HELLO\nREGISTER north 201\n", 1s)
    expect reply.bytes() == "ERR register_first\n"
    expect reply.is_closed()
  })
}

test "a connection has a minute to register" {
  with_plan(example_plan, () => {
    for connection in ["late", "silent"] { expect receive(connection) == "" }  // This opens it.
    wait(55s)
    expect send("late", "REGISTER general 201") == "REGISTERED general/201"
    wait(10s)
    reply = write_bytes("silent", "", 100ms)
    expect reply.bytes() == "" and reply.is_closed()
    expect send("late", "DIAL") == "DIALTONE"
  })
}

test "only a phone in the plan can register" {
  with_plan(clinics, () => {
    expect send("a", each("REGISTER north 202", "REGISTER west 201")) == "ERR no_such_phone"
  })
}

// ## Lines that are bad, split or late

test "half a line doesn't hold up the wait for a digit" {
  with_plan(clinics, () => {
    register(["north/305", "north/20"])
    expect dial("north/305", "20") == "WAITING"
    expect write_bytes("north/305", "HANG", 5s).bytes() == "RINGING north/20\n"
    expect send("north/305", "UP") == "OK"
  })
}

test "a phone that's partway through a line that's too long still rings" {
  with_plan(clinics, () => {
    register(["north/305", "south/100"])
    expect write_bytes("south/100", "x".repeat(2_000), 100ms).bytes() == ""
    expect dial("north/305", "999") == "RINGING south/100"
    expect receive("south/100") == "EMERGENCY 999 north/305\nINCOMING 7305"
  })
}

type PieceSize = Int where 1 <= it <= 3_000
type Pieces = List<PieceSize> where 1 <= it.size <= 5

test "however a line arrives, it holds nothing up, and gets one reply" (pieces: Pieces) {
  set_time_limit(120s)
  with_plan(clinics, () => {
    register(["north/305", "north/20"])
    for size in pieces {
      expect dial("north/20", "305") == "RINGING north/305"
      expect write_bytes("north/305", "x".repeat(size), 100ms).bytes() == "INCOMING 20\n"
      expect send("north/20", "HANGUP") == "OK" and receive("north/305") == "ENDED"
    }

    // No part of the line may be taken for a command, so this doesn't hang up.
    refusal = if pieces.sum() + "HANGUP".size > 1_024 { "too_long" } else { "bad_command" }
    expect send("north/305", "HANGUP") == "ERR {refusal}"

    expect dial("north/305", "20") == "WAITING"
    expect write_bytes("north/305", "x".repeat(pieces.sum()), 5s).bytes() == "RINGING north/20\n"
    expect write_bytes("north/305", "", 35s).is_closed()
  })
}

test "a phone that's been silent for an hour still rings, but one that stalls in a line is dropped" {
  with_plan(clinics, () => {
    register(["north/201", "north/305", "south/100"])
    expect send("south/100", "DIAL\nHANGUP") == "DIALTONE\nOK"
    expect write_bytes("north/305", "DI", 35s).is_closed()
    wait(1h, jumps: 10)
    expect dial("north/201", "305") == "FAILED offline"
    expect dial("north/201", "999") == "RINGING south/100"
  })
}

test "a call outlasts a bad line, and ends when its phone disconnects" {
  with_plan(clinics, () => {
    register(["north/305", "south/100"])
    expect send("north/305", "DIAL\r\nKEY 9\nKEY 9\nKEY 12\nKEY 9")
      == "DIALTONE\nMORE\nMORE\nERR bad_command\nRINGING south/100"
    expect send("north/305", "K".repeat(each(1_025, 100_000))) == "ERR too_long"
    expect receive("south/100") == "EMERGENCY 999 north/305\nINCOMING 7305"

    close("north/305")
    expect receive("south/100") == "ENDED\nMISSED 999 north/305 7305"
  })
}

// ## Shutting down

test "a shutdown doesn't wait for an idle phone" {
  with_plan(clinics, () => {
    expect send("a", "REGISTER north 201") == "REGISTERED north/201"
    since = checkpoint()
    send_sigterm()
    expect since.exit_codes() == [0]
    expect checkpoint().at - since.at < 1000
  })
}

// These tests run the real main on a simulated network and clock.
import tasks
import server/scenarios { checkpoint, close, send_sigterm, wait, write_bytes }

with scenarios

fn with_server(scenario: fn()) {
  scenarios.run(main, settings: ["--listen", "127.0.0.1:8090"], scenario)
}

// Sends a line on the named connection, which stays open, and returns the lines that come back.
fn send(connection: Str, line: Str) -> Text {
  write_bytes(connection, "{line}\n", 1s).bytes().utf8_lossy().trim_end()
}

// ## Registering

test "an extension has one phone at a time, and each site has its own extensions" {
  with_server(() => {
    expect send("a", "REGISTER north 201") == "REGISTERED north/201"
    expect send("b", "REGISTER south 201") == "REGISTERED south/201"
    expect send("c", "REGISTER north 201") == "ERR taken"

    close("a")
    wait(1s)
    expect send("d", "REGISTER north 201") == "REGISTERED north/201"
  })
}

test "when phones register one extension at once, one of them gets it" {
  with_server(() => {
    replies = simulate(only: [], () => tasks.map_index(3, i => send("p{i}", "REGISTER north 201")))
    expect replies.sorted() == ["ERR taken", "ERR taken", "REGISTERED north/201"]
  })
}

test "a connection that doesn't begin by registering is closed" {
  with_server(() => {
    reply = write_bytes("a", "HELLO\nREGISTER north 201\n", 1s)
    expect reply.bytes() == "ERR register_first\n"
    expect reply.is_closed()
  })
}

test "a shutdown doesn't wait for an idle phone" {
  with_server(() => {
    expect send("a", "REGISTER north 201") == "REGISTERED north/201"
    since = checkpoint()
    send_sigterm()
    expect since.exit_codes() == [0]
    expect checkpoint().at - since.at < 1000
  })
}

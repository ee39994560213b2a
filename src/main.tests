// These tests run the real main on a simulated network, disk and clock.
import net
import tasks
import server/scenarios {
  checkpoint, close, connect_to, power_loss, send_sigterm, set_disk_fault, start, wait, write_bytes,
}

with scenarios

const token = "0123456789abcdef0123"

const clinics = """
  emergency 999 south 100
  site north 1
    extensions 20 201 305 9991
    rule 8XXX south XXX
    rule 0 north 305
  site south 2
    extensions 100 201
    rule 7XXX north XXX
  """

// Runs `scenario` against a server that has accepted `clinics`, with "admin" signed in.
fn with_server(scenario: fn()) {
  settings: [Str] = [
    "--listen",
    "127.0.0.1:8090",
    "--admin",
    "127.0.0.1:9000",
    "ADMIN_TOKENS=ann:{token}",
  ]
  scenarios.run(main, settings: settings, () => {
    sign_in("admin")
    expect load(clinics) == "LOADED 1"
    scenario()
  })
}

fn sign_in(connection: Str) {
  connect_to(connection, 9000)
  expect send(connection, "ADMIN {token}") == "OK"
}

fn load(source: Str) -> Text { send("admin", "LOAD\n{source}\nEND") }

// Sends a line on the named connection, which stays open, and returns the lines that come back.
fn send(connection: Str, line: Str) -> Text {
  write_bytes(connection, "{line}\n", 1s).bytes().utf8_lossy().trim_end()
}

// ## Registering

test "an extension has one phone at a time, and each site has its own extensions" {
  with_server(() => {
    expect send("a", "REGISTER north 201") == "REGISTERED north/201"
    expect send("b", "REGISTER south 201") == "REGISTERED south/201"
    expect send("c", "REGISTER north 201") == "ERR taken"

    close("a")
    wait(1s)
    expect send("d", "REGISTER north 201") == "REGISTERED north/201"
  })
}

test "when phones register one extension at once, one of them gets it" {
  with_server(() => {
    replies = simulate(only: [], () => tasks.map_index(3, i => send("p{i}", "REGISTER north 201")))
    expect replies.sorted() == ["ERR taken", "ERR taken", "REGISTERED north/201"]
  })
}

test "a connection that doesn't begin by registering is closed" {
  with_server(() => {
    reply = write_bytes("a", "HELLO\nREGISTER north 201\n", 1s)
    expect reply.bytes() == "ERR register_first\n"
    expect reply.is_closed()
  })
}

test "a shutdown doesn't wait for an idle phone" {
  with_server(() => {
    expect send("a", "REGISTER north 201") == "REGISTERED north/201"
    since = checkpoint()
    send_sigterm()
    expect since.exit_codes() == [0]
    expect checkpoint().at - since.at < 1000
  })
}

test "only a phone in the plan can register" {
  with_server(() => {
    expect send("a", each("REGISTER north 202", "REGISTER west 201")) == "ERR no_such_phone"
  })
}

// ## Loading a plan

const larger = clinics + "\n  extensions 444"

fn plan_is(source: Str) -> Bool {
  sign_in("reader")
  send("reader", "SHOW") == "OK {source.lines().size}\n{source}"
}

test "nobody can see or change the plan without a token" {
  with_server(() => {
    (port_number, refusal) = each([(8090, "ERR register_first\n"), (9000, "ERR denied\n")])
    connect_to("stranger", net.Port(port_number))
    opening = each("", "ADMIN wrong\n", "ADMIN \n", "SHOW\n")
    reply = write_bytes("stranger", "{opening}LOAD\n{larger}\nEND\nSHOW\n", 1s)
    expect reply.bytes() == refusal
    expect reply.is_closed() and plan_is(clinics)
  })
}

test "a refused plan leaves the old one in force" {
  with_server(() => {
    expect load("{larger} 99")
      == "REFUSED line 1: at south, emergency number 999 is hidden by 99, which rings south/99"
    expect plan_is(clinics)
    expect send("a", "REGISTER south 444") == "ERR no_such_phone"
  })
}

test "a plan that's cut off or too large isn't loaded" {
  with_server(() => {
    expect send("admin", "LOAD\n{larger}") == ""
    close("admin")

    sign_in("admin")
    expect load(larger + "\n#{"x".repeat(4_000)}".repeat(263)) == "ERR too_long"
    expect plan_is(clinics)
  })
}

test "a plan that can't be saved isn't put in force" {
  with_server(() => {
    set_disk_fault(:full)
    expect load(larger) == "ERR not_saved"
    expect send("a", "REGISTER south 444") == "ERR no_such_phone"

    set_disk_fault(:ok)
    expect load(larger) == "LOADED 2"
    expect send("b", "REGISTER south 444") == "REGISTERED south/444"
  })
}

test "whatever fails, a plan that was accepted is kept, and the phones get the one that's shown" {
  with_server(() => {
    reply = simulate(() => load(larger))
    power_loss()
    start([])

    was_saved = plan_is(larger)
    expect was_saved or (plan_is(clinics) and reply != "LOADED 2")
    expect send("a", "REGISTER south 444")
      == if was_saved { "REGISTERED south/444" } else { "ERR no_such_phone" }
  })
}

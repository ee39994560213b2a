// What a phone does in a scene. Each has a connection with its own name, such as "north/201".
import server/scenarios { write_bytes }
import ./plans { example_phones }

// ## Lines

// Sends a line on the named connection, which stays open, and returns the lines that come back.
pub fn send(connection: Str, line: Str) -> Text {
  write_bytes(connection, "{line}\n", 1s).bytes().utf8_lossy().trim_end()
}

pub fn receive(connection: Str) -> Text {
  write_bytes(connection, "", 100ms).bytes().utf8_lossy().trim_end()
}

// Registers each phone, such as "north/201", on a connection with that name.
pub fn register(phones: [Str]) {
  for phone in phones {
    expect send(phone, "REGISTER {phone.replace("/", " ")}") == "REGISTERED {phone}"
  }
}

// Expects these lines at these phones, and nothing at the example's other phones, apart from any
// that have disconnected.
pub fn expect_lines(expected: [(Str, Str)], gone: [Str] = []) {
  for phone in example_phones {
    if gone.has(phone) { continue }
    lines = expected.filter(it => it.0 == phone).map(it => it.1).join("\n")
    expect (phone, receive(phone)) == (phone, lines)
  }
}

// ## Calls

pub fn key_lines(keys: Str) -> Text { keys.char_list().map(key => "KEY {key}\n").join("") }

// Dials the keys one at a time, and returns the reply to each.
pub fn replies_to(phone: Str, keys: Str) -> List<Text> {
  expect send(phone, "DIAL") == "DIALTONE"
  key_lines(keys).lines().map(line => send(phone, line))
}

// The same, for a test that only needs the reply to the last key.
pub fn dial(phone: Str, keys: Str) -> Text { replies_to(phone, keys)[keys.size - 1] }

pub fn answer(callee: Str, caller: Str) {
  expect send(callee, "ANSWER") == "CONNECTED" and receive(caller) == "CONNECTED"
}

pub fn connect_call(caller: Str, number: Str, callee: Str) {
  expect dial(caller, number) == "RINGING {callee}"
  expect receive(callee).starts_with("INCOMING ")
  answer(callee, caller)
}

pub fn connect_emergency_call(caller: Str, number: Str, desk: Str) {
  expect dial(caller, number) == "RINGING {desk}"
  expect receive(desk).starts_with("EMERGENCY {number} {caller}\nINCOMING ")
  answer(desk, caller)
}

// Makes a call and hangs it up, and returns the number that was shown.
pub fn shown_for(caller: Str, number: Str, callee: Str) -> Text {
  expect dial(caller, number) == "RINGING {callee}"
  shown = Text(receive(callee).strip_prefix("INCOMING ") else panic("it didn't ring"))
  expect send(caller, "HANGUP") == "OK" and receive(callee) == "ENDED"
  shown
}

// ## Floods

// Sends a message many times to a phone that isn't reading, and returns how many were accepted.
pub fn say_repeatedly(speaker: Str, message: Str, count: Size) -> Size {
  replies = send(speaker, "SAY {message}\n".repeat(count).trim_end())
  accepted = replies.count("OK")
  expect "{replies}\n" == "OK\n".repeat(accepted) + "ERR backed_up\n".repeat(count - accepted)
  accepted
}

const long_message = "x".repeat(1_000)

// Sends messages until the other end of the call is backed up, and returns how many were accepted.
pub fn flood(speaker: Str) -> Size {
  accepted = say_repeatedly(speaker, long_message, 200)
  expect accepted < 200
  accepted
}

// The lines that a flood leaves for the other end to read.
pub fn heard(count: Size) -> Text { "HEARD {long_message}\n".repeat(count) }

// What an administrator does in a scene, on the connection "admin" unless another is named.
import server/scenarios { connect_to }
import ./phones { receive, send }

pub const token = "0123456789abcdef0123"

pub fn sign_in(connection: Str) {
  connect_to(connection, 9000)
  expect send(connection, "ADMIN {token}") == "OK"
}

pub fn load(source: Str) -> Text { send("admin", "LOAD\n{source}\nEND") }

pub fn renumber(source: Str) -> Text { send("admin", "RENUMBER\n{source}\nEND") }

// Puts a plan in force that leaves out riverside's 201.
pub fn drop_by(source: Str) {
  expect renumber(source) == "LOADED 2"
  expect receive("riverside/201") == "REMOVED"
}

pub fn plan_is(source: Str) -> Bool {
  sign_in("reader")
  send("reader", "SHOW") == "OK {source.lines().size}\n{source}".trim_end()
}

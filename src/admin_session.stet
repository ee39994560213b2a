// Handles one administrator's connection.
import cores
import error
import shared_state
import tasks
import server/auth_throttle
import server/config
import server/listener
import ./draft { InvalidPlan }
import ./loading { BreaksNumbers, LoadError }
import ./names { Phone, SiteName }
import ./reports { Question }
import ./saved { database }
import ./switchboard { Board }

const max_line_size = 4_096
const max_plan_size = 1 << 20

pub const options: listener.Options = listener.Options {
  shutdown_timeout: 4s,
  idle_timeout: 10m,
  request_read_timeout: 1m,
  max_connections: 64,
  limits: tasks.Limits { cpu: :per_slice(60s) },
}

pub fn handle_connection(edit connection: listener.Connection, tokens: config.Tokens) {
  // Without a valid token, a connection changes nothing and is told nothing.
  claim before loading.load(_, _) { auth_throttle.verify_token_text returned :valid(_) }
  claim before disconnect(_, _) { auth_throttle.verify_token_text returned :valid(_) }
  claim before listener.Connection.send(_, reply) {
    reply == "ERR denied\n" or auth_throttle.verify_token_text returned :valid(_)
  }

  admin = sign_in(edit connection, tokens) else return
  loop {
    connection.mark_idle()
    reply = match connection.read_line(max_line_size).utf8_lossy().words().list() {
      ["LOAD"] => load(read_plan(edit connection), :keep_numbers, admin)
      ["RENUMBER"] => load(read_plan(edit connection), :renumber, admin)
      ["SHOW"] => listing("OK", database.state().source.lines().map(line => Text(line)))
      ["AMBIGUOUS", site] => report(site, :ambiguous)
      ["HIDDEN", site] => report(site, :hidden)
      ["UNREACHABLE", site] => report(site, :unreachable)
      ["DISCONNECT", site, extension] => disconnect(names.parse_phone(site, extension), admin)
      else => return connection.send("ERR bad_command\n")
    }

    connection.send(reply)
  }
}

// Returns the administrator's name, or none if the connection should be closed.
fn sign_in(edit connection: listener.Connection, tokens: config.Tokens) -> Text? {
  connection.mark_idle()
  line = connection.read_line(max_line_size).utf8_lossy()
  if line.strip_prefix("ADMIN ") is some(token)
      and auth_throttle.verify_token_text(connection.socket, token, tokens) is :valid(name) {
    connection.send("OK\n")
    return name
  }

  connection.send("ERR denied\n")
  none
}

// Nothing happens to a plan until its END has arrived, so a dropped connection can't load half.
fn read_plan(edit connection: listener.Connection) -> Text {
  var source = ""
  loop {
    connection.mark_idle()  // The time limit on a request is for each line, not the whole plan.
    line = connection.read_line(max_line_size).utf8_lossy()
    if line.trim() == "END" { return source }
    source.add("{line}\n")
    if source.size > max_plan_size { fail listener.EndReason.too_long }
  }
}

fn load(source: Str, mode: loading.Mode, admin: Str) -> Text {
  revision = loading.load(source, mode) catch e {
    return match e {
      InvalidPlan(invalid) => "REFUSED {invalid}\n"
      BreaksNumbers(broken) => listing("BREAKS", broken.numbers)
      LoadError(reason) => "ERR {reason.name}\n"
      error.Error(failure) => {
        Log.line("can't save a plan: {failure}")
        if failure.had_no_effect() { "ERR not_saved\n" } else { "ERR maybe_saved\n" }
      }
    }
  }

  Log.line("{admin} loaded plan {revision} ({mode.name})")
  "LOADED {revision}\n"
}

fn disconnect(named: Phone?, admin: Str) -> Text {
  phone = named else return "ERR not_connected\n"
  was_connected = shared_state.change(Board, (board, tx) => {
    if not board.is_connected(phone) { return false }
    board.leave(edit tx, phone, Clock.monotonic())
    true
  })

  if not was_connected { return "ERR not_connected\n" }
  Log.line("{admin} disconnected {phone}")
  "OK\n"
}

fn report(site: Str, question: Question) -> Text {
  name = SiteName.of(site) else return "ERR no_such_site\n"
  current = shared_state.read(Board, board => board.plan)
  reply = cores.compute(() => {
    listing("OK", reports.answer(current, name, question) else return "ERR no_such_site\n")
  })

  reply else "ERR canceled\n"
}

fn listing(status: Str, lines: [Text]) -> Text {
  var reply = "{status} {lines.size}\n"
  for line in lines { reply.add("{line}\n") }
  reply
}

// Handles one phone's connection.
import shared_state
import tasks
import server/listener
import ./names { Phone }
import ./switchboard { Board }

const max_line_size = 1_024

pub const options: listener.Options = listener.Options {
  shutdown_timeout: 4s,
  request_read_timeout: 30s,
  files_per_connection: 0,
  limits: tasks.Limits { cpu: :per_slice(10s), memory: 2 << 20 },
}

// However the connection ends, its Registration is dropped, which frees the extension.
unique type Registration { phone: Phone } cleanup leave(phone)

fn leave(phone: Phone) { shared_state.change(Board, (board, _) => board.leave(phone)) }

pub fn handle_connection(edit connection: listener.Connection) {
  connection.mark_idle()
  phone = parse_register(connection.read_line(max_line_size))
    else return connection.send("ERR register_first\n")
  shared_state.change(Board, (board, _) => board.register(phone)) catch refusal {
    return connection.send("ERR {refusal.name}\n")
  }

  registration = Registration { phone }
  connection.send("REGISTERED {registration.phone}\n")
  connection.idle_timeout = forever  // A phone may only listen. TCP keepalive drops a dead one.
  connection.mark_idle()
  _ = connection.read_line(max_line_size)
  connection.send("ERR bad_command\n")
}

fn parse_register(line: [u8]) -> Phone? {
  ["REGISTER", site, extension] = (try line.utf8()).words().list() else return none
  names.parse_phone(site, extension)
}

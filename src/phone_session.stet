// Handles one phone's connection.
import shared_state
import tasks
import server/listener
import ./calls
import ./names { Phone }
import ./protocol
import ./switchboard { Board, Switchboard }

const max_line_size = 1_024

pub const options: listener.Options = listener.Options {
  shutdown_timeout: 4s,
  request_read_timeout: 30s,
  files_per_connection: 0,
  memory_per_connection: 48 << 10,
  limits: tasks.Limits { cpu: :per_slice(10s), memory: 2 << 20 },
}

// However the connection ends, its Registration is dropped, which frees the extension.
unique type Registration { phone: Phone } cleanup leave(phone)

fn leave(phone: Phone) {
  shared_state.change(Board, (board, tx) => board.leave(edit tx, phone))
}

pub fn handle_connection(edit connection: listener.Connection) {
  connection.mark_idle()
  phone = protocol.parse_register(connection.read_line(max_line_size))
    else return connection.send("ERR register_first\n")
  shared_state.change(Board, (board, _) => board.register(phone)) catch refusal {
    return connection.send("ERR {refusal.name}\n")
  }

  registration = Registration { phone }
  connection.send("REGISTERED {phone}\n")
  connection.idle_timeout = forever  // A phone may only listen. TCP keepalive drops a dead one.
  serve(edit connection, registration.phone)
}

// Replies go through the outbox too, so the phone gets everything in the order that it happened.
fn serve(edit connection: listener.Connection, phone: Phone) {
  // A connection speaks only for its own phone, and takes only that phone's lines.
  claim before Switchboard.run(_, _, speaker, _, _) { speaker == phone }
  claim before Switchboard.take_output(_, hearer) { hearer == phone }

  loop {
    (output, deadline) = shared_state.change(Board, (board, tx) => {
      board.check_deadline(edit tx, phone, Clock.monotonic())
      (board.take_output(phone), board.deadline(phone))
    })

    connection.send(output)

    connection.mark_idle()
    if not has_line(connection) { wait_for_news(edit connection, phone, deadline) }
    if has_line(connection) {
      // In a burst, this lets each message go out before the next, or they'd fill the outbox.
      _ = tasks.sleep(0s)
      run_next_line(edit connection, phone)
    }
  }
}

// Whether a line has arrived, or so much of one that it's too long, even allowing for a CR.
fn has_line(connection: listener.Connection) -> Bool {
  connection.buffered().has('\n') or connection.buffered_size() > max_line_size + 1
}

// Waits for more input, for output to send, or for the deadline.
fn wait_for_news(edit connection: listener.Connection, phone: Phone, deadline: MonotonicTime?) {
  _ = connection.wait_for_more_input_or(
    calls.output_key(phone),
    if deadline is some(time) { time - Clock.monotonic() } else { forever },
    () => shared_state.read(Board, board => board.has_output(phone)),
  )
}

// A bad line doesn't close the connection, since that would drop the phone's call.
fn run_next_line(edit connection: listener.Connection, phone: Phone) {
  line = connection.read_line(max_line_size) catch :too_long {
    connection.skip_line()
    return refuse(phone, :too_long)
  }

  command = protocol.parse_command(line) else return refuse(phone, :bad_command)
  shared_state.change(Board, (board, tx) => board.run(edit tx, phone, command, Clock.monotonic()))
}

fn refuse(phone: Phone, refusal: protocol.Refusal) {
  shared_state.change(Board, (board, tx) => board.refuse(edit tx, phone, refusal))
}

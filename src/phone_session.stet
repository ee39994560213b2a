// Handles one phone's connection.
import shared_state
import tasks
import server/listener
import ./calls
import ./names { Phone }
import ./protocol
import ./switchboard { Board, Switchboard }

const max_line_size = 1_024

pub const options: listener.Options = listener.Options {
  shutdown_timeout: 4s,
  request_read_timeout: 30s,
  files_per_connection: 0,
  memory_per_connection: 48 << 10,
  // There's no memory limit, since one desk's command or disconnection may touch every queued call.
  limits: tasks.Limits { cpu: :per_slice(10s) },
}

// However the connection ends, its Registration is dropped, which frees the extension.
unique type Registration { phone: Phone } cleanup leave(phone)

fn leave(phone: Phone) {
  shared_state.change(Board, (board, tx) => board.leave(edit tx, phone, Clock.monotonic()))
}

pub fn handle_connection(edit connection: listener.Connection) {
  connection.mark_idle()
  phone = protocol.parse_register(connection.read_line(max_line_size))
    else return connection.send("ERR register_first\n")
  shared_state.change(
    Board,
    (board, tx) => board.register(edit tx, phone, Clock.monotonic()),
  ) catch refusal {
    return connection.send("ERR {refusal.name}\n")
  }

  registration = Registration { phone }
  connection.send("REGISTERED {phone}\n")
  connection.flush()                 // Later lines go straight to the socket.
  connection.idle_timeout = forever  // A phone may only listen. TCP keepalive drops a dead one.
  serve(edit connection, registration)
}

// Replies go through the outbox too, so the phone gets everything in the order that it happened.
fn serve(edit connection: listener.Connection, take registration: Registration) {
  // A connection speaks only for its own phone, and takes only that phone's lines.
  claim before Switchboard.run(_, _, speaker, _, _) { speaker == old registration.phone }
  claim before Switchboard.take_output(_, _, hearer, _) { hearer == old registration.phone }

  phone = copy registration.phone
  var unsent = List<u8>()  // What has left the outbox, but didn't fit in the socket.
  loop {
    take_turn(edit connection, phone, edit unsent) catch reason {
      start_closing(phone)
      unsent.append(take_output(phone))

      // The phone may still be reading, but nobody else should have to wait for that.
      _ = take registration
      connection.send(unsent)
      connection.flush()
      connection.mark_idle()  // Otherwise the listener resets the connection.
      fail reason
    }
  }
}

// A phone is obeyed however slowly it reads, so a turn doesn't wait for its lines to be sent.
fn take_turn(edit connection: listener.Connection, phone: Phone, edit unsent: List<u8>) {
  send_what_fits(connection, phone, edit unsent)
  time_left = check_deadline(phone)  // This comes second, since catching up moves the deadline.
  connection.mark_idle()

  // Replies can't be refused, so the only way to limit them is to stop taking commands.
  if shared_state.read(Board, board => board.is_overfull(phone)) {
    return hold_back(edit connection, phone)
  }

  if not has_line(connection) {
    if unsent.is_empty() {
      wait_for_news(edit connection, phone, time_left)
    } else {
      wait_for_room_or_input(edit connection, phone, time_left)
    }
  }

  if has_line(connection) {
    // In a burst, this lets each message go out before the next, or they'd fill the outbox.
    _ = tasks.sleep(0s)
    run_next_line(edit connection, phone)
  }
}

// This reads as far as the next command, so that a phone with none left to run is seen to leave.
fn hold_back(edit connection: listener.Connection, phone: Phone) {
  if not has_line(connection) {
    return wait_for_room_or_input(edit connection, phone, forever)
  }

  if Net.wait_for_any([], [connection.socket]) is not :ready(_) { fail listener.EndReason.aborted }
}

// Ends the phone's dialing if its time is up. Returns how long it has for its next key.
fn check_deadline(phone: Phone) -> Duration {
  now = Clock.monotonic()
  deadline = shared_state.change(Board, (board, tx) => {
    board.check_deadline(edit tx, phone, now)
    board.deadline(phone)
  })

  if deadline is some(time) { time - now } else { forever }
}

fn start_closing(phone: Phone) {
  shared_state.change(Board, (board, _) => board.start_closing(phone))
}

fn take_output(phone: Phone) -> List<u8> {
  shared_state
    .change(Board, (board, tx) => board.take_output(edit tx, phone, Clock.monotonic()))
    .into_bytes()
}

// Writes until the outbox is empty or the socket is full.
fn send_what_fits(connection: listener.Connection, phone: Phone, edit unsent: List<u8>) {
  loop {
    if unsent.is_empty() {
      unsent = take_output(phone)
      if unsent.is_empty() { return }
    }

    // If the phone has gone, the lines that it sent first are still run, and then a read fails.
    if Net.write_some(connection.socket, unsent) is :sent(count) {
      unsent.remove_range(0, count)
    } else {
      start_closing(phone)
      unsent.clear()
    }

    if not unsent.is_empty() { return }
  }
}

// A line is only read once it's all here, so that reading it never waits.
fn has_line(connection: listener.Connection) -> Bool { connection.buffered().has('\n') }

// Keeps just enough of an unfinished line for it to be too long, even allowing for a CR.
fn drop_excess(edit connection: listener.Connection) {
  excess = connection.buffered_size() - (max_line_size + 2)
  if excess > 0 { connection.skip(excess) }
}

// Waits for more input, or for output to send.
fn wait_for_news(edit connection: listener.Connection, phone: Phone, time_left: Duration) {
  drop_excess(edit connection)
  _ = connection.wait_for_more_input_or(
    calls.output_key(phone),
    time_left,
    () => shared_state.read(Board, board => board.has_output(phone)),
  )
}

// The listener can't wait for room, so it's only asked afterward to read whatever has come.
fn wait_for_room_or_input(edit connection: listener.Connection, phone: Phone, time_left: Duration) {
  drop_excess(edit connection)
  socket = connection.socket
  _ = tasks.limit_waits(time_left, () => Net.wait_for_any([socket], [socket]))
  _ = connection.wait_for_more_input_or(calls.output_key(phone), 0s, () => false)
}

// A bad line doesn't close the connection, since that would drop the phone's call.
fn run_next_line(edit connection: listener.Connection, phone: Phone) {
  line = connection.read_line(max_line_size) catch :too_long {
    connection.skip_line()
    return refuse(phone, :too_long)
  }

  command = protocol.parse_command(line) else return refuse(phone, :bad_command)
  shared_state.change(Board, (board, tx) => board.run(edit tx, phone, command, Clock.monotonic()))
}

fn refuse(phone: Phone, refusal: protocol.Refusal) {
  shared_state.change(Board, (board, tx) => board.refuse(edit tx, phone, refusal))
}

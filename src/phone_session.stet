// Handles one phone's connection.
import net
import shared_state
import tasks
import server/listener
import ./calls
import ./names { Phone }
import ./protocol
import ./sessions { Session }
import ./switchboard { Board, Switchboard }

const max_line_size = 1_024

pub const options: listener.Options = listener.Options {
  shutdown_timeout: 4s,
  request_read_timeout: 30s,
  files_per_connection: 0,
  memory_per_connection: 48 << 10,
  // There's no memory limit, since one desk's command or disconnection may touch every queued call.
  limits: tasks.Limits { cpu: :per_slice(10s) },
}

// However the connection ends, its Registration is dropped, which frees the extension.
unique type Registration { session: Session } cleanup leave(session)

fn leave(session: Session) {
  claim before Switchboard.leave(board, _, phone, _) { may_act_as(board, session, phone) }

  shared_state.change(Board, (board, tx) => {
    if board.sessions.is_current(session) { board.leave(edit tx, session.phone, Clock.monotonic()) }
  })
}

spec fn may_act_as(board: Switchboard, session: Session, phone: Phone) -> Bool {
  phone == session.phone and board.sessions.serials.get(phone) == session.serial
}

// An administrator may disconnect the phone at any wait, so this comes before acting for it.
fn fail_if_disconnected(board: Switchboard, session: Session) {
  if not board.sessions.is_current(session) { fail listener.EndReason.closed }
}

pub fn handle_connection(edit connection: listener.Connection) {
  connection.mark_idle()
  phone = protocol.parse_register(connection.read_line(max_line_size))
    else return connection.send("ERR register_first\n")
  session = shared_state.change(
    Board,
    (board, tx) => board.register(edit tx, phone, Clock.monotonic()),
  ) catch refusal {
    return connection.send("ERR {refusal.name}\n")
  }

  registration = Registration { session }
  connection.send("REGISTERED {phone}\n")
  connection.flush()                 // Later lines go straight to the socket.
  connection.idle_timeout = forever  // A phone may only listen. TCP keepalive drops a dead one.
  serve(edit connection, registration)
}

// Replies go through the outbox too, so the phone gets everything in the order that it happened.
fn serve(edit connection: listener.Connection, take registration: Registration) {
  // A connection acts only for its own phone, and only until its extension has been freed.
  spec own = old registration.session
  claim before Switchboard.run(board, _, phone, _, _) { may_act_as(board, own, phone) }
  claim before Switchboard.refuse(board, _, phone, _) { may_act_as(board, own, phone) }
  claim before Switchboard.check_deadline(board, _, phone, _) { may_act_as(board, own, phone) }
  claim before Switchboard.take_output(board, _, phone, _) { may_act_as(board, own, phone) }
  claim before Switchboard.start_closing(board, phone) { may_act_as(board, own, phone) }

  session = copy registration.session
  var unsent = List<u8>()  // What has left the outbox, but didn't fit in the socket.
  loop {
    take_turn(edit connection, session, edit unsent) catch reason {
      // A phone that an administrator has disconnected is sent nothing more, not even `unsent`.
      unsent.append(take_last_output(session) else fail listener.EndReason.closed)

      // The phone may still be reading, but nobody else should have to wait for that.
      _ = take registration
      connection.send(unsent)
      connection.flush()
      connection.mark_idle()  // Otherwise the listener resets the connection.
      fail reason
    }
  }
}

// ## A turn

// Sends what it can, waits unless it may run a command, and runs at most one. A phone is obeyed
// however slowly it reads, so a turn doesn't wait for its lines to be sent.
fn take_turn(edit connection: listener.Connection, session: Session, edit unsent: List<u8>) {
  send_what_fits(connection, session, edit unsent)
  time_left = check_deadline(session)  // This comes second, since catching up moves the deadline.
  connection.mark_idle()

  // Replies can't be refused, so the only way to limit them is to stop taking commands. The time
  // for a key doesn't run out meanwhile.
  is_held_back = read_is_held_back(session)
  time_limit = if is_held_back { forever } else { time_left }
  match wait_needed(is_held_back, has_line(connection), has_unsent: not unsent.is_empty()) {
    :nothing => {}
    :input_or_output => wait_for_input_or_output(edit connection, session, time_limit)
    :input_or_room => wait_for_input_or_room(edit connection, session, time_limit)
    :room => wait_for_room(connection, session)
  }

  if not is_held_back and has_line(connection) {
    // In a burst, this lets each message go out before the next, or they'd fill the outbox.
    _ = tasks.sleep(0s)
    run_next_line(edit connection, session)
  }
}

// What a turn waits for. *Input* is more bytes from the phone, or their end, *output* is a line in
// its outbox, and *room* is room in its socket. Every wait also ends if the outbox grows or the
// phone is disconnected, since both wake its `output_key`.
type Wait = nothing | input_or_output | input_or_room | room

// A phone that's held back is read as far as its next command, so that one with none left to run is
// seen to leave.
table wait_needed(is_held_back: Bool, has_command: Bool, has_unsent: Bool) -> Wait {
  false | true  | _     => :nothing
  false | false | false => :input_or_output
  false | false | true  => :input_or_room
  true  | false | _     => :input_or_room
  true  | true  | _     => :room
}

fn wait_for_input_or_output(
  edit connection: listener.Connection,
  session: Session,
  limit: Duration,
) {
  drop_excess(edit connection)
  _ = connection.wait_for_more_input_or(
    calls.output_key(session.phone),
    limit,
    () => shared_state.read(
      Board,
      board => not board.sessions.is_current(session) or board.has_output(session.phone),
    ),
  )
}

// The listener can't wait for room, so it's only asked afterward to read whatever has come.
fn wait_for_input_or_room(edit connection: listener.Connection, session: Session, limit: Duration) {
  drop_excess(edit connection)
  (socket, key) = (connection.socket, calls.output_key(session.phone))
  _ = tasks.limit_waits(
    limit,
    () => tasks.cancel_on_wake(key, () => Net.wait_for_any([socket], [socket])),
  )
  _ = connection.wait_for_more_input_or(key, 0s, () => false)
}

// This reads nothing, so unlike the other waits it has to notice a shutdown itself.
fn wait_for_room(connection: listener.Connection, session: Session) {
  key = calls.output_key(session.phone)
  _ = tasks.cancel_on_wake(key, () => Net.wait_for_any([], [connection.socket]))
  if tasks.is_canceled() { fail listener.EndReason.aborted }
}

// ## Input

// A line is only read once it's all here, so that reading it never waits.
fn has_line(connection: listener.Connection) -> Bool { connection.buffered().has('\n') }

// Keeps just enough of an unfinished line for it to be too long, even allowing for a CR.
fn drop_excess(edit connection: listener.Connection) {
  excess = connection.buffered_size() - (max_line_size + 2)
  if excess > 0 { connection.skip(excess) }
}

// A bad line doesn't close the connection, since that would drop the phone's call.
fn run_next_line(edit connection: listener.Connection, session: Session) {
  line = connection.read_line(max_line_size) catch :too_long {
    connection.skip_line()
    return refuse(session, :too_long)
  }

  command = protocol.parse_command(line) else return refuse(session, :bad_command)
  shared_state.change(Board, (board, tx) => {
    fail_if_disconnected(board, session)
    board.run(edit tx, session.phone, command, Clock.monotonic())
  })
}

fn refuse(session: Session, refusal: protocol.Refusal) {
  shared_state.change(Board, (board, tx) => {
    fail_if_disconnected(board, session)
    board.refuse(edit tx, session.phone, refusal)
  })
}

// Ends the phone's dialing if its time is up. Returns how long it has for its next key.
fn check_deadline(session: Session) -> Duration {
  now = Clock.monotonic()
  deadline = shared_state.change(Board, (board, tx) => {
    fail_if_disconnected(board, session)
    board.check_deadline(edit tx, session.phone, now)
    board.deadline(session.phone)
  })

  if deadline is some(time) { time - now } else { forever }
}

// ## Output

// Writes until the outbox is empty or the socket is full.
fn send_what_fits(connection: listener.Connection, session: Session, edit unsent: List<u8>) {
  loop {
    if unsent.is_empty() {
      unsent = take_output(session)
      if unsent.is_empty() { return }
    }

    // If the phone has gone, the lines that it sent first are still run, and then a read fails.
    if Net.write_some(connection.socket, unsent) is :sent(count) {
      unsent.remove_range(0, count)
    } else {
      start_closing(session)
      unsent.clear()
    }

    if not unsent.is_empty() { return }
  }
}

fn start_closing(session: Session) {
  shared_state.change(Board, (board, _) => {
    fail_if_disconnected(board, session)
    board.start_closing(session.phone)
  })
}

fn take_output(session: Session) -> List<u8> {
  shared_state.change(Board, (board, tx) => {
    fail_if_disconnected(board, session)
    board.take_output(edit tx, session.phone, Clock.monotonic()).into_bytes()
  })
}

// Empties the outbox without making the phone free. Returns none if it has been disconnected.
fn take_last_output(session: Session) -> List<u8>? {
  shared_state.change(Board, (board, tx) => {
    if not board.sessions.is_current(session) { return none }
    board.start_closing(session.phone)
    board.take_output(edit tx, session.phone, Clock.monotonic()).into_bytes()
  })
}

fn read_is_held_back(session: Session) -> Bool {
  shared_state.read(Board, board => {
    fail_if_disconnected(board, session)
    board.is_held_back(session.phone)
  })
}

part of switchboard

// Proofs about a whole number, dialed a key at a time. The program doesn't call these functions.
// Each drives the switchboard as a phone's connection does, and returns whether its rule held.

// The pause before a key, and what other phones do in it.
pub data Interval { end: MonotonicTime, commands: List<(Phone, Command)> }

// There's a pause before each key, and none is as long as 30 seconds.
spec fn are_allowed(pauses: [Interval], number: [u8], start: MonotonicTime) -> Bool {
  pauses.size == number.size and every at, pause in pauses {
    pause.end < (if at == 0 { start } else { pauses[at - 1].end }) + 30s
  }
}

spec fn is_put_through(
  before: Calls,
  after: Calls,
  current: Plan,
  caller: Phone,
  number: Keys,
  callee: Phone,
) -> Bool {
  any dialed: Calls {
    dial_spec.puts_through(before.lines, dialed.lines, current, caller, number, callee)
      and settles_after(before, dialed, after, caller)
  }
}

// **Calling back.** A number that reaches a phone, as every number that's shown does, is put
// through to that phone. That happens on its last key, or else four seconds later. If the caller's
// commands are being held back, those are counted from when it catches up, after any `lag`.
pub fn number_is_put_through(
  edit board: Switchboard,
  edit tx: Tx,
  caller: Phone,
  callee: Phone,
  number: Keys,
  pauses: [Interval],
  start: MonotonicTime,
  lag: Duration,
) -> ProofOnly<Bool> {
  proved require board.calls.activity(caller) == :idle, are_allowed(pauses, number, start)
  proved require board.plan.reaches(caller.site, number, callee), lag >= 0s
  claim result

  var now = dial_up_to_last_key(edit board, edit tx, caller, callee, number, pauses, start)
  var before = copy board.calls
  press_last_key(edit board, edit tx, caller, number, now)
  if board.plan.look_up(caller.site, number) is :extendable(_) {
    if board.is_held_back(caller) {
      now += lag
      board.check_deadline(edit tx, caller, now)
      _ = board.take_output(edit tx, caller, now)
    }

    before = copy board.calls
    board.check_deadline(edit tx, caller, now + 4s)
  }

  proof_only(is_put_through(before, board.calls, board.plan, caller, number, callee))
}

// **Emergencies.** A declared emergency number is put through to its desks on its last digit, from
// any phone that's connected, whether or not it or its site is in the plan.
pub fn emergency_is_put_through(
  edit board: Switchboard,
  edit tx: Tx,
  caller: Phone,
  emergency: draft.Emergency,
  pauses: [Interval],
  start: MonotonicTime,
) -> ProofOnly<Bool> {
  proved require board.calls.activity(caller) == :idle, are_allowed(pauses, emergency.number, start)
  proved require board.plan.draft.declares_emergency(caller.site, emergency)
  claim result

  proof plan.emergency_number_works(board.plan, caller.site, emergency)
  (number, desk) = (copy emergency.number.bytes, emergency.phone())
  now = dial_up_to_last_key(edit board, edit tx, caller, desk, number, pauses, start)
  before = copy board.calls
  press_last_key(edit board, edit tx, caller, number, now)
  proof_only(
    any dialed: Calls {
      dial_spec.gets_help(before.lines, dialed.lines, board.plan, caller, number)
        and settles_after(before, dialed, board.calls, caller)
    }
  )
}

// Returns the time at which the pause before the last key ends.
fn dial_up_to_last_key(
  edit board: Switchboard,
  edit tx: Tx,
  caller: Phone,
  _callee: Phone,
  number: Keys,
  pauses: [Interval],
  start: MonotonicTime,
) -> MonotonicTime {
  proved require board.calls.activity(caller) == :idle, are_allowed(pauses, number, start)
  proved require board.plan.reaches(caller.site, number, _callee)
  claim identical(board.plan, old board.plan) and number.size > 0
  claim board.calls.activity(caller) is some(:dialing(keys, _))
    and keys == number[..number.size - 1]

  board.run(edit tx, caller, :dial, start)
  var now = start
  for at in 0..number.size - 1 {
    invariant now == if at == 0 { start } else { pauses[at - 1].end }
    invariant board.calls.activity(caller) is some(:dialing(keys, deadline))
      and keys == number[..at]
      and deadline == now + 30s

    wait(edit board, edit tx, caller, pauses[at])
    now = pauses[at].end
    prove number[..at] + [number[at]] == number[..at + 1]
    prove board.plan.look_up(caller.site, number[..at + 1]) is :incomplete
    board.run(edit tx, caller, :key(number[at]), now)
  }

  wait(edit board, edit tx, caller, pauses[number.size - 1])
  pauses[number.size - 1].end
}

fn press_last_key(
  edit board: Switchboard,
  edit tx: Tx,
  caller: Phone,
  number: Keys,
  now: MonotonicTime,
) {
  proved require number.size > 0
  proved require board.calls.activity(caller) is some(:dialing(keys, _))
    and keys == number[..number.size - 1]
  claim identical(board.plan, old board.plan)
  claim match board.plan.look_up(caller.site, number) {
    :complete(callee) =>
      is_put_through(old board.calls, board.calls, board.plan, caller, number, callee)
    :extendable(_) => board.calls.activity(caller) == :dialing(number, now + 4s)
    :unknown | :incomplete => true
  }

  board.run(edit tx, caller, :key(number[number.size - 1]), now)
}

// Nothing that other phones do disturbs a phone that's dialing.
fn wait(edit board: Switchboard, edit tx: Tx, caller: Phone, pause: Interval) {
  proved require board.calls.activity(caller) is some(:dialing(_, deadline))
    and pause.end < deadline
  claim identical(board.plan, old board.plan)
  claim board.calls.activity(caller) == (old board.calls).activity(caller)

  for (other, command) in pause.commands {
    if other != caller { board.run(edit tx, other, command, pause.end) }
  }

  board.check_deadline(edit tx, caller, pause.end)
}

// Decides which desk each emergency call rings, and which calls wait.
import shared_state { Tx }
import ./calls { Calls, EmergencyCall }
import ./directory { Keys }
import ./names { Phone }
import ./plan { Plan }
import ./protocol { CallerId }

// How long a call rings one desk before it waits for another.
const ring_timeout = 15s

// ## Events

// The caller has dialed the last digit of an emergency number. If that rings no desk, it's left for
// `settle`.
pub fn begin(
  edit calls: Calls,
  edit tx: Tx,
  current: Plan,
  caller: Phone,
  number: Keys,
  now: MonotonicTime,
) {
  calls.queue(caller, number, current.desks(caller.site, number))
  if next_free_desk(calls, caller) is some(desk) {
    calls.ring_desk(edit tx, caller, desk, caller_id(current, desk, caller), now + ring_timeout)
  }
}

pub fn hang_up(edit calls: Calls, edit tx: Tx, current: Plan, phone: Phone, now: MonotonicTime) {
  ends = calls.ends_of_call(phone)
  abandoned = copy calls.emergencies.get(phone)
  calls.hang_up(edit tx, phone)
  if abandoned is some(call) { report_missed(edit calls, edit tx, current, phone, call) }
  settle(edit calls, edit tx, current, ends, now)
}

pub fn leave(edit calls: Calls, edit tx: Tx, current: Plan, phone: Phone, now: MonotonicTime) {
  ends = calls.ends_of_call(phone)
  abandoned = copy calls.emergencies.get(phone)
  calls.leave(edit tx, phone)
  if abandoned is some(call) { report_missed(edit calls, edit tx, current, phone, call) }
  callers = calls.emergencies.keys_where((_, call) => call.desks.has(phone))
  settle(edit calls, edit tx, current, ends + callers, now)
}

fn report_missed(
  edit calls: Calls,
  edit tx: Tx,
  current: Plan,
  caller: Phone,
  call: EmergencyCall,
) {
  for desk in call.desks {
    calls.announce_missed(edit tx, desk, call.number, caller, caller_id(current, desk, caller))
  }
}

// Gives each unanswered call the desks that a new plan has for its number.
pub fn follow_plan(edit calls: Calls, edit tx: Tx, next: Plan, now: MonotonicTime) {
  callers = calls.emergencies.keys()
  for caller in callers {
    calls.set_desks(caller, next.desks(caller.site, calls.emergencies.at(caller).number))
  }

  settle(edit calls, edit tx, next, callers, now)
}

// No call will have rung a desk for too long before this time, even one that has yet to be dialed.
pub fn next_check(calls: Calls, now: MonotonicTime) -> MonotonicTime {
  var earliest = now + ring_timeout
  calls.emergencies.each((_, call) => {
    if call.deadline is some(deadline) { earliest = min(earliest, deadline) }
  })

  earliest
}

// The calls that have rung one desk for too long start to wait.
pub fn check_desks(edit calls: Calls, edit tx: Tx, current: Plan, now: MonotonicTime) {
  overdue = calls.emergencies
    .keys_where((_, call) => call.deadline is some(deadline) and now >= deadline)
    .sorted_by(caller => calls.emergencies.at(caller).turn)
  for caller in overdue { calls.start_waiting(caller) }
  settle(edit calls, edit tx, current, overdue, now)
}

// ## Handing out desks

// This has to follow, in the same change, whatever may have freed one of `phones` or changed what
// its emergency call waits for.
pub fn settle(edit calls: Calls, edit tx: Tx, current: Plan, phones: [Phone], now: MonotonicTime) {
  if calls.emergencies.is_empty() { return }

  // This comes first, since a caller whose call fails may be a desk that another is waiting for.
  for phone in phones {
    if is_stranded(calls, phone) { calls.fail_call(edit tx, phone, :offline) }
  }

  hand_out(edit calls, edit tx, current, free_among(calls, phones), now)
  for phone in phones { calls.announce_wait(edit tx, phone) }
}

// Whether the call is queued, and no desk but the caller is connected.
fn is_stranded(calls: Calls, caller: Phone) -> Bool {
  calls.is_queued(caller)
    and not calls.emergencies.at(caller).desks.any(desk => desk != caller and calls.lines.has(desk))
}

// Those of the phones that are free, and the free desks of their emergency calls.
fn free_among(calls: Calls, phones: [Phone]) -> Set<Phone> {
  var free = Set<Phone>()
  for phone in phones {
    if calls.is_free(phone) { free.add(phone) }
    call = calls.emergencies.get(phone) else continue
    for desk in call.desks {
      if call.is_waiting() and calls.is_free(desk) { free.add(desk) }
    }
  }

  free
}

fn hand_out(
  edit calls: Calls,
  edit tx: Tx,
  current: Plan,
  take free: Set<Phone>,
  now: MonotonicTime,
) {
  while not free.is_empty() {
    caller = first_in_line(calls, free) else return
    desk = next_free_desk(calls, caller) else panic("one of its desks is free")
    relieved = calls.phone_rung_by(caller)
    calls.ring_desk(edit tx, caller, desk, caller_id(current, desk, caller), now + ring_timeout)
    free.swap_remove(desk)
    if relieved is some(phone) and calls.is_free(phone) { free.add(phone) }
  }
}

// The earliest dialed of the calls that wait for any of these desks.
fn first_in_line(calls: Calls, desks: Set<Phone>) -> Phone? {
  waiting = calls.emergencies.keys_where((_, call) => {
    call.is_waiting() and call.desks.any(desk => desks.has(desk))
  })

  waiting.min_by(caller => calls.emergencies.at(caller).turn)
}

// The first free desk after the one that the call last rang, or else the first free one.
fn next_free_desk(calls: Calls, caller: Phone) -> Phone? {
  call = calls.emergencies.at(caller)
  start = if call.desks.find_where(desk => desk == call.last_desk) is some(at) { at + 1 } else { 0 }
  call.desks[start..].first_where(desk => calls.is_free(desk))
    else call.desks.first_where(desk => calls.is_free(desk))
}

// A phone that has left the plan has no number to be called back on.
fn caller_id(current: Plan, desk: Phone, caller: Phone) -> CallerId {
  if current.caller_number(desk.site, caller) is some(number) {
    :number(number)
  } else {
    :removed(caller)
  }
}

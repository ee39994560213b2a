// Decides which desk each emergency call rings, and which calls wait.
import shared_state { Tx }
import ./calls { Calls, EmergencyCall }
import ./directory { Keys }
import ./names { Phone }
import ./plan { Plan }
import ./protocol { CallerId, Notice }

// ## Events

// The caller has dialed the last digit of an emergency number.
pub fn begin(edit calls: Calls, edit tx: Tx, current: Plan, caller: Phone, number: Keys) {
  calls.queue(caller, number, current.desks(caller.site, number))
  if next_free_desk(calls, caller) is some(desk) {
    calls.ring_desk(edit tx, caller, desk, caller_id(current, desk, caller))
  } else if is_stranded(calls, caller) {
    calls.fail_call(edit tx, caller, :offline)
  } else {
    calls.announce(edit tx, caller, :queued)
    announce_holding(edit calls, edit tx, caller)
  }
}

pub fn hang_up(edit calls: Calls, edit tx: Tx, current: Plan, phone: Phone) {
  ends = calls.ends_of_call(phone)
  calls.hang_up(edit tx, phone)
  offer(edit calls, edit tx, current, ends)
}

pub fn leave(edit calls: Calls, edit tx: Tx, current: Plan, phone: Phone) {
  ends = calls.ends_of_call(phone)
  calls.leave(edit tx, phone)
  callers = calls.emergencies.keys_where((_, call) => call.desks.has(phone))
  fail_stranded(edit calls, edit tx, callers)
  offer(edit calls, edit tx, current, ends + callers)
}

// Gives each unanswered call the desks that a new plan has for its number.
pub fn follow_plan(edit calls: Calls, edit tx: Tx, next: Plan) {
  callers = calls.emergencies.keys()
  for caller in callers {
    calls.set_desks(caller, next.desks(caller.site, calls.emergencies.at(caller).number))
  }

  fail_stranded(edit calls, edit tx, callers)
  offer(edit calls, edit tx, next, calls.lines.keys())
}

// ## Handing out desks

// Rings those of `phones` that are free desks, for the calls that wait for them. Whatever may free
// a phone has to be followed by this, in the same change.
pub fn offer(edit calls: Calls, edit tx: Tx, current: Plan, phones: [Phone]) {
  var free = Set.of(phones.filter(phone => calls.is_free(phone)))
  while not free.is_empty() {
    caller = first_in_line(calls, free) else return
    desk = next_free_desk(calls, caller) else panic("one of its desks is free")
    calls.ring_desk(edit tx, caller, desk, caller_id(current, desk, caller))
    free.swap_remove(desk)
  }
}

// The earliest dialed of the calls that wait for any of these desks.
fn first_in_line(calls: Calls, desks: Set<Phone>) -> Phone? {
  waiting = calls.emergencies.keys_where((_, call) => {
    call.is_waiting and call.desks.any(desk => desks.has(desk))
  })

  waiting.min_by(caller => calls.emergencies.at(caller).turn)
}

fn next_free_desk(calls: Calls, caller: Phone) -> Phone? {
  calls.emergencies.at(caller).desks.first_where(desk => calls.is_free(desk))
}

// A phone that has left the plan has no number to be called back on.
fn caller_id(current: Plan, desk: Phone, caller: Phone) -> CallerId {
  if current.caller_number(desk.site, caller) is some(number) {
    :number(number)
  } else {
    :removed(caller)
  }
}

// ## Calls that get no desk

// Whether the call is queued, and no desk but the caller is connected.
fn is_stranded(calls: Calls, caller: Phone) -> Bool {
  calls.is_queued(caller)
    and not calls.emergencies.at(caller).desks.any(desk => desk != caller and calls.lines.has(desk))
}

fn fail_stranded(edit calls: Calls, edit tx: Tx, callers: [Phone]) {
  for caller in callers {
    if is_stranded(calls, caller) { calls.fail_call(edit tx, caller, :offline) }
  }
}

fn announce_holding(edit calls: Calls, edit tx: Tx, caller: Phone) {
  call = copy calls.emergencies.at(caller)
  notice = Notice.holding(call.number, caller)
  for desk in call.desks {
    if desk != caller and calls.has_room(desk) { calls.announce(edit tx, desk, notice) }
  }
}

// Decides which desk each emergency call rings.
import shared_state { Tx }
import ./calls { Calls }
import ./directory { Keys }
import ./names { Phone }
import ./plan { Plan }
import ./protocol { CallerId }

// The caller has dialed the last digit of an emergency number.
pub fn begin(edit calls: Calls, edit tx: Tx, current: Plan, caller: Phone, number: Keys) {
  desks = current.desks(caller.site, number)
  if desks.first_where(desk => calls.is_free(desk)) is some(desk) {
    calls.ring_desk(edit tx, caller, desk, number, caller_id(current, desk, caller))
  } else if desks.any(desk => desk != caller and calls.lines.has(desk)) {
    calls.fail_call(edit tx, caller, :busy)
  } else {
    calls.fail_call(edit tx, caller, :offline)
  }
}

// A phone that has left the plan has no number to be called back on.
fn caller_id(current: Plan, desk: Phone, caller: Phone) -> CallerId {
  if current.caller_number(desk.site, caller) is some(number) {
    :number(number)
  } else {
    :removed(caller)
  }
}

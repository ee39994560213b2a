// Decides which desk each emergency call rings, and which calls wait.
import shared_state { Tx }
import ./call_spec
import ./calls { Calls, EmergencyCall }
import ./dial_spec
import ./directory { Keys }
import ./names { Phone }
import ./plan { Plan }
import ./plan_spec
import ./protocol { CallerId }
import ./queue_spec { follows, is_settled, is_settled_apart_from }

// How long a call rings one desk before it waits for another.
const ring_timeout = 15s

// ## Events

// The caller has dialed the last digit of an emergency number. If that rings no desk, it's left for
// `settle`.
pub fn begin(
  edit calls: Calls,
  edit tx: Tx,
  current: Plan,
  caller: Phone,
  number: Keys,
  now: MonotonicTime,
) {
  proved require calls.is_dialing(caller), is_settled(calls), follows(calls, current)
  claim dial_spec.gets_help(old calls.lines, calls.lines, current, caller, number)
  claim is_settled_apart_from(calls, [caller]) and follows(calls, current)
  claim calls.emergencies.has(caller) and queue_spec.changes_only(old calls, calls, caller)
  claim every other: Phone {
    other == caller or queue_spec.carries_on(old calls, calls, other)
  }

  calls.queue(caller, number, current.desks(caller.site, number))
  prove is_settled_apart_from(calls, [caller]) and follows(calls, current)
  prove every other: Phone, desk: Phone {
    if queue_spec.waits_for(calls, other, desk) and call_spec.is_free(calls.lines, desk) {
      other == caller
    }
  }

  spec desks = calls.emergencies.at(caller).desks
  if next_free_desk(calls, caller) is some(desk) {
    prove desks.first_where(listed => call_spec.is_free(old calls.lines, listed)) == desk
    ring(edit calls, edit tx, current, caller, desk, now)
    prove is_settled(calls)
  }
}

// How a phone gives up whatever it's doing. One that leaves is also taken off the switch.
pub type Parting = hangs_up | leaves

pub fn give_up(
  edit calls: Calls,
  edit tx: Tx,
  current: Plan,
  phone: Phone,
  parting: Parting,
  now: MonotonicTime,
) {
  proved require is_settled(calls), follows(calls, current)
  claim is_settled(calls) and follows(calls, current)
  claim if parting is :leaves { not calls.lines.has(phone) }
  claim every other: Phone {
    other == phone or calls.lines.has(other) == (old calls).lines.has(other)
  }

  claim queue_spec.adds_no_backlog_to_others(old calls, calls, phone)
  claim queue_spec.sends_missed_to_ringing_desk(old calls, calls.lines, current, phone)
  claim any released: Calls {
    call_spec.releases(old calls, released.lines, phone)
      and (parting is :leaves or call_spec.hangs_up(old calls, released.lines, phone))
      and queue_spec.follows_parting(old calls, released, calls, phone)
  }

  var affected = calls.ends_of_call(phone)
  abandoned = copy calls.emergencies.get(phone)
  ringing = calls.phone_rung_by(phone)
  match parting {
    :hangs_up => calls.hang_up(edit tx, phone)
    :leaves => {
      calls.leave(edit tx, phone)
      affected.append(callers_with_desk(calls, phone))  // It may have been their last desk.
    }
  }

  if abandoned is some(call) {
    report_missed(edit calls, edit tx, current, phone, call, ringing)
  }

  settle(edit calls, edit tx, current, affected, now)
}

fn callers_with_desk(calls: Calls, desk: Phone) -> List<Phone> {
  claim every caller: Phone {
    if calls.emergencies.get(caller) is some(call) and call.desks.has(desk) { result.has(caller) }
  }

  calls.emergencies.keys_where((_, call) => call.desks.has(desk))
}

fn report_missed(
  edit calls: Calls,
  edit tx: Tx,
  current: Plan,
  caller: Phone,
  call: EmergencyCall,
  ringing: Phone?,
) {
  proved require current.draft.declares_all(call.desks)
  claim call_spec.only_tells(old calls.lines, calls.lines)
    and identical(calls.emergencies, old calls.emergencies)
  claim every phone: Phone {
    call_spec.adds_no_backlog(old calls.lines, calls.lines, phone)
  }

  claim before Calls.announce_missed(_, _, desk, _, named, callback) {
    named == caller and queue_spec.identifies(current, callback, caller, desk)
  }

  claim if ringing is some(desk) and current.draft.declares(desk) {
    queue_spec.sends_missed(old calls.lines, calls.lines, current, caller, call.number, desk)
  }

  desks = desks_to_call_back(current, call, ringing)
  for desk in desks {
    invariant call_spec.only_tells(old calls.lines, calls.lines)
      and identical(calls.emergencies, old calls.emergencies)
    invariant if ringing is some(rung) and desks.has(rung) {
      if _rest.has(rung) {
        identical(calls.lines.get(rung), (old calls.lines).get(rung))
      } else {
        queue_spec.sends_missed(old calls.lines, calls.lines, current, caller, call.number, rung)
      }
    }

    calls.announce_missed(edit tx, desk, call.number, caller, caller_id(current, desk, caller))
  }
}

// The call's desks, and the one that it was ringing, which a new plan may have taken off its list.
// A desk that has left the plan couldn't call back.
fn desks_to_call_back(current: Plan, call: EmergencyCall, ringing: Phone?) -> Set<Phone> {
  claim every desk: Phone {
    result.has(desk) == (call.desks.has(desk) or (desk == ringing and current.draft.declares(desk)))
  }

  var desks = Set.of(call.desks)
  if ringing is some(desk) and current.has_phone(desk) { desks.add(desk) }
  desks
}

// Gives each unanswered call the desks that a new plan has for its number.
pub fn follow_plan(edit calls: Calls, edit tx: Tx, next: Plan, now: MonotonicTime) {
  claim is_settled(calls) and follows(calls, next)
  claim every phone: Phone { queue_spec.carries_on(old calls, calls, phone) }

  callers = calls.emergency_callers()
  for at, caller in callers {
    invariant identical(calls.lines, old calls.lines)
    invariant every phone: Phone {
      calls.emergencies.has(phone) == callers.has(phone)
        and queue_spec.waits(calls, phone) == queue_spec.waits(old calls, phone)
    }

    invariant every phone: Phone {
      if calls.emergencies.get(phone) is some(call) and not callers[at..].has(phone) {
        plan_spec.are_desks_for(next.draft, phone.site, call.number, call.desks)
      }
    }

    calls.set_desks(caller, next.desks(caller.site, calls.emergencies.at(caller).number))
  }

  settle(edit calls, edit tx, next, callers, now)
}

// No call will have rung a desk for too long before this time, even one that has yet to be dialed.
pub fn next_check(calls: Calls, now: MonotonicTime) -> MonotonicTime {
  var earliest = now + ring_timeout
  calls.emergencies.each((_, call) => {
    if call.deadline is some(deadline) { earliest = min(earliest, deadline) }
  })

  earliest
}

// The calls that have rung one desk for too long start to wait.
pub fn check_desks(edit calls: Calls, edit tx: Tx, current: Plan, now: MonotonicTime) {
  proved require is_settled(calls), follows(calls, current)
  claim is_settled(calls) and follows(calls, current)
  claim every phone: Phone {
    call_spec.adds_no_backlog(old calls.lines, calls.lines, phone)
  }

  claim any marked: Calls {
    queue_spec.marks_overdue(old calls, marked, now) and queue_spec.settles(marked, calls)
  }

  overdue = overdue_callers(calls, now)
  for at, caller in overdue {
    invariant identical(calls.lines, old calls.lines)
    invariant every phone: Phone {
      if (old calls).emergencies.get(phone) is some(call) and overdue[..at].has(phone) {
        identical(calls.emergencies.get(phone), EmergencyCall { ..call, deadline: none })
      } else {
        identical(calls.emergencies.get(phone), (old calls).emergencies.get(phone))
      }
    }

    calls.start_waiting(caller)
  }

  settle(edit calls, edit tx, current, overdue, now)
}

// They're in the order that they dialed.
fn overdue_callers(calls: Calls, now: MonotonicTime) -> List<Phone> {
  claim every caller: Phone {
    result.has(caller) == queue_spec.is_overdue(calls, caller, now)
  }

  overdue =
    calls.emergencies.keys_where((_, call) => call.deadline is some(deadline) and now >= deadline)
  prove every caller in overdue { queue_spec.is_overdue(calls, caller, now) }
  prove every caller: Phone {
    if queue_spec.is_overdue(calls, caller, now) { overdue.has(caller) }
  }

  overdue.sorted_by(caller => calls.emergencies.at(caller).turn)
}

// ## Handing out desks

// This has to follow, in the same change, whatever may have freed one of `phones` or changed what
// its emergency call waits for.
pub fn settle(edit calls: Calls, edit tx: Tx, current: Plan, phones: [Phone], now: MonotonicTime) {
  proved require is_settled_apart_from(calls, phones), follows(calls, current)
  claim is_settled(calls) and follows(calls, current)
  claim queue_spec.settles(old calls, calls)
  claim queue_spec.bounds_all_backlogs(old calls, calls)

  if not calls.has_emergencies() { return }

  // This comes first, since a caller whose call fails may be a desk that another is waiting for.
  fail_stranded(edit calls, edit tx, phones)
  prove is_settled_apart_from(calls, phones) and follows(calls, current)
  prove every phone: Phone { not queue_spec.is_stranded(calls, phone) }
  prove every phone: Phone {
    queue_spec.carries_on(old calls, calls, phone)
      and call_spec.keeps_lines(old calls.lines, calls.lines, phone)
  }

  hand_out(edit calls, edit tx, current, free_among(calls, phones), now)
  prove every phone: Phone { not queue_spec.is_stranded(calls, phone) }
  prove every phone: Phone {
    if queue_spec.is_unannounced(calls, phone) { phones.has(phone) }
  }

  prove every phone: Phone { queue_spec.carries_on(old calls, calls, phone) }
  prove every phone: Phone { call_spec.keeps_lines(old calls.lines, calls.lines, phone) }
  announce_waits(edit calls, edit tx, phones)
}

fn fail_stranded(edit calls: Calls, edit tx: Tx, phones: [Phone]) {
  claim every phone: Phone {
    queue_spec.fails_if_stranded(old calls, calls, phone, phones)
  }

  claim queue_spec.bounds_all_backlogs(old calls, calls)
  claim if is_settled(old calls) { identical(calls, old calls) }

  for at, phone in phones {
    invariant every other: Phone {
      queue_spec.fails_if_stranded(old calls, calls, other, phones[..at])
    }

    invariant if is_settled(old calls) { identical(calls, old calls) }

    if is_stranded(calls, phone) { calls.fail_call(edit tx, phone, :offline) }
  }
}

fn announce_waits(edit calls: Calls, edit tx: Tx, phones: [Phone]) {
  claim queue_spec.only_announces(old calls, calls)
  claim every phone in phones { not queue_spec.is_unannounced(calls, phone) }
  claim queue_spec.bounds_all_backlogs(old calls, calls)
  claim if is_settled(old calls) { identical(calls, old calls) }

  for phone in phones { calls.announce_wait(edit tx, phone) }
}

// Whether the call is queued, and no desk but the caller is connected.
fn is_stranded(calls: Calls, caller: Phone) -> Bool {
  claim result == queue_spec.is_stranded(calls, caller)

  calls.is_queued(caller)
    and not calls.emergencies.at(caller).desks.any(desk => desk != caller and calls.lines.has(desk))
}

// Those of the phones that are free, and the free desks of their emergency calls.
fn free_among(calls: Calls, phones: [Phone]) -> Set<Phone> {
  claim every phone in result { call_spec.is_free(calls.lines, phone) }
  claim every phone in phones { queue_spec.has_free_for(result, calls, phone) }

  var free = Set<Phone>()
  for at, phone in phones {
    invariant every found in free { call_spec.is_free(calls.lines, found) }
    invariant every done in phones[..at] { queue_spec.has_free_for(free, calls, done) }

    if calls.is_free(phone) { free.add(phone) }
    call = calls.emergencies.get(phone) else continue
    spec found_before = free
    for desk_at, desk in call.desks {
      invariant every found in free { call_spec.is_free(calls.lines, found) }
      invariant every found in found_before { free.has(found) }
      invariant every done in call.desks[..desk_at] {
        if call.deadline is none and call_spec.is_free(calls.lines, done) { free.has(done) }
      }

      if call.is_waiting() and calls.is_free(desk) { free.add(desk) }
    }
  }

  free
}

fn hand_out(
  edit calls: Calls,
  edit tx: Tx,
  current: Plan,
  take free: Set<Phone>,
  now: MonotonicTime,
) {
  proved require queue_spec.has_wanted_desks(free, calls), follows(calls, current)
  claim queue_spec.has_no_idle_desk(calls) and queue_spec.only_rings(old calls, calls)
  claim queue_spec.bounds_all_backlogs(old calls, calls)
  claim if queue_spec.has_no_idle_desk(old calls) { identical(calls, old calls) }

  while not free.is_empty() {
    invariant queue_spec.has_wanted_desks(free, calls) and queue_spec.only_rings(old calls, calls)
    invariant queue_spec.bounds_all_backlogs(old calls, calls)
    invariant if queue_spec.has_no_idle_desk(old calls) { identical(calls, old calls) }

    caller = first_in_line(calls, free) else return
    desk = next_free_desk(calls, caller) else panic("one of its desks is free")
    relieved = calls.phone_rung_by(caller)
    ring(edit calls, edit tx, current, caller, desk, now)
    free.swap_remove(desk)
    if relieved is some(phone) and calls.is_free(phone) { free.add(phone) }
  }
}

// The earliest dialed of the calls that wait for any of these desks.
fn first_in_line(calls: Calls, desks: Set<Phone>) -> Phone? {
  claim if result is some(caller) {
    any desk in desks { queue_spec.waits_for(calls, caller, desk) }
  }

  claim every other: Phone, desk: Phone {
    if desks.has(desk) and queue_spec.waits_for(calls, other, desk) {
      result is some(caller)
        and calls.emergencies.at(caller).turn <= calls.emergencies.at(other).turn
    }
  }

  waiting_for_any(calls, desks).min_by(caller => calls.emergencies.at(caller).turn)
}

fn waiting_for_any(calls: Calls, desks: Set<Phone>) -> List<Phone> {
  claim every caller in result {
    calls.emergencies.get(caller) is some(call) and queue_spec.waits_for_any(call, desks)
  }

  claim every caller: Phone {
    if calls.emergencies.get(caller) is some(call) and queue_spec.waits_for_any(call, desks) {
      result.has(caller)
    }
  }

  calls.emergencies.keys_where((_, call) => {
    call.is_waiting() and call.desks.find_where(desk => desks.has(desk)) is not none
  })
}

// The first free desk after the one that the call last rang, or else the first free one.
fn next_free_desk(calls: Calls, caller: Phone) -> Phone? {
  claim calls.emergencies.get(caller) is some(listed) and match result {
    some(desk) => queue_spec.is_next_desk(calls.lines, listed.desks, listed.last_desk, desk)
    none => every desk in listed.desks { not call_spec.is_free(calls.lines, desk) }
  }

  call = calls.emergencies.at(caller)
  start = if call.desks.find_where(desk => desk == call.last_desk) is some(at) { at + 1 } else { 0 }
  call.desks[start..].first_where(desk => calls.is_free(desk))
    else call.desks.first_where(desk => calls.is_free(desk))
}

fn ring(
  edit calls: Calls,
  edit tx: Tx,
  current: Plan,
  caller: Phone,
  desk: Phone,
  now: MonotonicTime,
) {
  proved require queue_spec.may_ring(calls, caller, desk), current.draft.declares(desk)
  claim any shown: CallerId {
    queue_spec.identifies(current, shown, caller, desk)
      and queue_spec.rings_desk(
        old calls.lines,
        calls.lines,
        caller,
        (old calls).emergencies.at(caller).number,
        desk,
        shown,
        queue_spec.hears_progress(old calls, caller),
      )
  }

  claim calls.emergencies.at(caller).deadline == now + 15s
    and calls.emergencies.at(caller).last_desk == desk
  claim queue_spec.only_rings(old calls, calls)
  claim queue_spec.bounds_all_backlogs(old calls, calls)
  claim queue_spec.changes_only(old calls, calls, caller)

  calls.ring_desk(edit tx, caller, desk, caller_id(current, desk, caller), now + ring_timeout)
}

// A phone that has left the plan has no number to be called back on.
fn caller_id(current: Plan, desk: Phone, caller: Phone) -> CallerId {
  proved require current.draft.declares(desk)
  claim queue_spec.identifies(current, result, caller, desk)

  if current.caller_number(desk.site, caller) is some(number) {
    :number(number)
  } else {
    :removed(caller)
  }
}

// What becomes of the emergency calls that haven't been answered. Only claims use this.
import ./call_spec { activity, is_free, tells }
import ./calls { Calls, EmergencyCall, Lines }
import ./directory { Keys }
import ./names { Phone }
import ./plan { Plan }
import ./plan_spec
import ./protocol { CallerId, Notice }

// ## Between events

pub spec fn waits(calls: Calls, caller: Phone) -> Bool {
  calls.emergencies.get(caller) is some(call) and call.deadline is none
}

pub spec fn waits_for(calls: Calls, caller: Phone, desk: Phone) -> Bool {
  calls.emergencies.get(caller) is some(call) and call.deadline is none and call.desks.has(desk)
}

// The call is queued, and no desk but its caller is connected.
pub spec fn is_stranded(calls: Calls, caller: Phone) -> Bool {
  activity(calls.lines, caller) == :queued
    and calls.emergencies.get(caller) is some(call)
    and every desk in call.desks { desk == caller or not calls.lines.has(desk) }
}

// The call is queued and its caller hasn't been told, or it waits and its desks haven't been.
pub spec fn is_unannounced(calls: Calls, caller: Phone) -> Bool {
  calls.emergencies.get(caller) is some(call)
    and ((activity(calls.lines, caller) == :queued and not call.has_told_caller)
      or (call.deadline is none and not call.has_told_desks))
}

// The call has just been dialed, and its caller has yet to get the line that ends its dialing.
pub spec fn is_owed_reply(calls: Calls, caller: Phone) -> Bool {
  calls.emergencies.get(caller) is some(call)
    and call.last_desk is none
    and not call.has_told_caller
}

// Whether the caller is sent RINGING and QUEUED.
pub spec fn hears_progress(calls: Calls, caller: Phone) -> Bool {
  is_owed_reply(calls, caller) or not call_spec.is_backed_up(calls.lines, caller)
}

// **In turn.** No desk is free while a call waits for it.
pub spec fn has_no_idle_desk(calls: Calls) -> Bool {
  every caller: Phone, desk: Phone {
    not (waits_for(calls, caller, desk) and is_free(calls.lines, desk))
  }
}

// Nothing is left to do for any call.
pub spec fn is_settled(calls: Calls) -> Bool {
  has_no_idle_desk(calls) and every caller: Phone {
    not is_stranded(calls, caller) and not is_unannounced(calls, caller)
  }
}

// Whatever is left to do concerns one of these phones.
pub spec fn is_settled_apart_from(calls: Calls, phones: [Phone]) -> Bool {
  (every caller: Phone {
    if is_stranded(calls, caller) or is_unannounced(calls, caller) { phones.has(caller) }
  })
    and every caller: Phone, desk: Phone {
      if waits_for(calls, caller, desk) and is_free(calls.lines, desk) {
        phones.has(caller) or phones.has(desk)
      }
    }
}

// Each call has the desks that this plan gives its number.
pub spec fn follows(calls: Calls, current: Plan) -> Bool {
  every caller: Phone {
    if calls.emergencies.get(caller) is some(call) {
      plan_spec.are_desks_for(current.draft, caller.site, call.number, call.desks)
    }
  }
}

// No other caller's emergency call changes.
pub spec fn changes_only(before: Calls, after: Calls, caller: Phone) -> Bool {
  every other: Phone {
    other == caller or identical(after.emergencies.get(other), before.emergencies.get(other))
  }
}

// ## Ringing a desk

// It's the next free desk after `last`, going round the list, or else the first free one.
pub spec fn is_next_desk(lines: Lines, desks: [Phone], last: Phone?, desk: Phone) -> Bool {
  start = (desks.find_where(listed => listed == last) else -1) + 1
  any at in 0..desks.size {
    desks[at] == desk and is_free(lines, desk) and every other in 0..desks.size {
      comes_first = if at >= start { start <= other < at } else { other >= start or other < at }
      not (comes_first and is_free(lines, desks[other]))
    }
  }
}

// **In turn.** The call waits, this is its next desk, and no earlier call waits for that desk.
pub spec fn may_ring(calls: Calls, caller: Phone, desk: Phone) -> Bool {
  call = calls.emergencies.get(caller) else return false
  call.deadline is none
    and is_next_desk(calls.lines, call.desks, call.last_desk, desk)
    and every other: Phone {
      if waits_for(calls, other, desk) { calls.emergencies.at(other).turn >= call.turn }
    }
}

// **Calling back.** The number can be dialed at `shown_to`, reaches the caller, and is no emergency
// number. It's the one that the site prefers. A caller who has left the plan is shown by name, with
// no number.
pub spec fn identifies(current: Plan, caller_id: CallerId, caller: Phone, shown_to: Phone) -> Bool {
  opaque

  match caller_id {
    :number(number) => current.draft.declares(caller)
      and names.can_be_dialed(number)
      and current.reaches(shown_to.site, number, caller)
      and current.prefers(shown_to.site, number, caller)
      and not plan_spec.is_emergency_number(current.draft, shown_to.site, number)
    :removed(named) => named == caller and not current.draft.declares(caller)
  }
}

// The desk gets EMERGENCY and INCOMING, and the caller gets RINGING or nothing. A desk that was
// still ringing for the call gets ENDED.
pub spec fn rings_desk(
  before: Lines,
  after: Lines,
  caller: Phone,
  number: Keys,
  desk: Phone,
  caller_id: CallerId,
  tells_caller: Bool,
) -> Bool {
  call_spec.tells_if(tells_caller, before, after, caller, :ringing(desk), :calling(desk))
    and call_spec.tells_two(
      before,
      after,
      desk,
      :emergency(number, caller),
      :incoming(caller_id),
      :ringing(caller),
    )
    and if activity(before, caller) is some(:calling(relieved)) {
      tells(before, after, relieved, :ended, :idle) and every other: Phone {
        other == caller
          or other == desk
          or other == relieved
          or identical(after.get(other), before.get(other))
      }
    } else {
      call_spec.touches_only(before, after, caller, desk)
    }
}

// ## After an event

// The phone gives up its own emergency call, and no other. One that's ringing it starts to wait.
pub spec fn withdraws(before: Calls, after: Calls, phone: Phone) -> Bool {
  not after.emergencies.has(phone) and every other: Phone {
    other == phone
      or if before.emergencies.get(other) is some(call)
          and activity(before.lines, phone) == :ringing(other) {
            identical(after.emergencies.get(other), EmergencyCall { ..call, deadline: none })
          } else {
            identical(after.emergencies.get(other), before.emergencies.get(other))
          }
  }
}

// What handing out desks may do to one phone. It disconnects nobody, and changes only what idle
// phones and those in calls that wait are doing. A call that's ringing a desk goes on ringing one.
pub spec fn carries_on(before: Calls, after: Calls, phone: Phone) -> Bool {
  next = activity(after.lines, phone)
  match activity(before.lines, phone) {
    none => next is none
    some(:dialing(_, _) | :talking(_)) => next == activity(before.lines, phone)
    some(:idle) => next is some(:idle | :ringing(_))
    some(:queued) => next is some(:queued | :calling(_) | :idle | :ringing(_))
    some(:calling(callee)) => if waits(before, phone) {
      next is some(:calling(_))
    } else {
      next == :calling(callee) and not waits(after, phone)
    }
    some(:ringing(caller)) => if waits(before, caller) {
      next is some(:idle | :ringing(_))
    } else {
      next == :ringing(caller) and not waits(after, caller)
    }
  }
}

// Nothing happens unless some call needs it. No phone loses a line, and each call keeps its place
// unless it's queued with no desk connected.
pub spec fn settles(before: Calls, after: Calls) -> Bool {
  (not is_settled(before) or identical(after, before)) and every phone: Phone {
    carries_on(before, after, phone)
      and call_spec.keeps_lines(before.lines, after.lines, phone)
      and if is_stranded(before, phone) {
        not after.emergencies.has(phone)
      } else {
        keeps_call(before, after, phone)
      }
  }
}

// One phone's event leaves the other phones' emergency calls alone, and then the calls settle.
pub spec fn settles_after(before: Calls, between: Calls, after: Calls, phone: Phone) -> Bool {
  changes_only(before, between, phone) and settles(between, after)
}

// After a phone has hung up or left, its desks may be told of a missed call before the rest
// settles.
pub spec fn follows_parting(before: Calls, released: Calls, after: Calls, phone: Phone) -> Bool {
  withdraws(before, released, phone) and any told: Calls {
    call_spec.only_tells(released.lines, told.lines)
      and identical(told.emergencies, released.emergencies)
      and (before.emergencies.has(phone) or identical(told, released))
      and settles(told, after)
  }
}

// The desk gets one MISSED, with a callback for the caller. That isn't promised to the caller
// itself, or to a desk that's offline or backed up.
pub spec fn sends_missed(
  before: Lines,
  after: Lines,
  current: Plan,
  caller: Phone,
  number: Keys,
  desk: Phone,
) -> Bool {
  was = before.get(desk) else return true
  if desk == caller or call_spec.is_backed_up(before, desk) { return true }
  any callback: CallerId {
    identifies(current, callback, caller, desk)
      and tells(before, after, desk, :missed(number, caller, callback), was.activity)
  }
}

// **Someone to call back.** When a caller gives up, the desk that it was ringing gets ENDED and
// then MISSED, unless the desk is by then backed up or has left the plan.
pub spec fn sends_missed_to_ringing_desk(
  before: Calls,
  after: Lines,
  current: Plan,
  caller: Phone,
) -> Bool {
  opaque

  call = before.emergencies.get(caller) else return true
  some(:calling(desk)) = activity(before.lines, caller) else return true
  was = before.lines.get(desk) else return false
  ended = was.outbox + "ENDED\n"
  if ended.size >= call_spec.backed_up_size or not current.draft.declares(desk) { return true }
  any callback: CallerId {
    missed = Notice.missed(call.number, caller, callback)
    identifies(current, callback, caller, desk)
      and missed.line() returns _
      and after.get(desk) is some(line)
      and (ended + missed.line() + "\n").bytes.is_prefix_of(line.outbox.bytes)
  }
}

pub spec fn is_overdue(calls: Calls, caller: Phone, now: MonotonicTime) -> Bool {
  calls.emergencies.get(caller) is some(call)
    and call.deadline is some(deadline)
    and now >= deadline
}

// Just the calls whose time is up start to wait.
pub spec fn marks_overdue(before: Calls, after: Calls, now: MonotonicTime) -> Bool {
  identical(after.lines, before.lines) and every caller: Phone {
    if before.emergencies.get(caller) is some(call) and is_overdue(before, caller, now) {
      identical(after.emergencies.get(caller), EmergencyCall { ..call, deadline: none })
    } else {
      identical(after.emergencies.get(caller), before.emergencies.get(caller))
    }
  }
}

// **Bounded.** The line that ends a caller's dialing is the only one that adds to a backlog.
pub spec fn bounds_backlog(before: Calls, after: Calls, phone: Phone) -> Bool {
  is_owed_reply(before, phone)
    or (not is_owed_reply(after, phone)
      and call_spec.adds_no_backlog(before.lines, after.lines, phone))
}

pub spec fn bounds_all_backlogs(before: Calls, after: Calls) -> Bool {
  every phone: Phone { bounds_backlog(before, after, phone) }
}

// No backlog grows, apart from that of the phone that acted.
pub spec fn adds_no_backlog_to_others(before: Calls, after: Calls, phone: Phone) -> Bool {
  opaque

  every other: Phone {
    other == phone or call_spec.adds_no_backlog(before.lines, after.lines, other)
  }
}

// ## The steps of settling

pub spec fn fails_if_stranded(before: Calls, after: Calls, phone: Phone, among: [Phone]) -> Bool {
  if among.has(phone) and is_stranded(before, phone) {
    tells(before.lines, after.lines, phone, :failed(:offline), :idle)
      and not after.emergencies.has(phone)
  } else {
    identical(after.lines.get(phone), before.lines.get(phone))
      and identical(after.emergencies.get(phone), before.emergencies.get(phone))
  }
}

pub spec fn waits_for_any(call: EmergencyCall, desks: Set<Phone>) -> Bool {
  call.deadline is none and any desk in call.desks { desks.has(desk) }
}

// The set has the phone if it's free, and each free desk that its call waits for.
pub spec fn has_free_for(free: Set<Phone>, calls: Calls, phone: Phone) -> Bool {
  every desk: Phone {
    if is_free(calls.lines, desk) and (desk == phone or waits_for(calls, phone, desk)) {
      free.has(desk)
    }
  }
}

// The set has only free phones, and among them is each free desk that a call waits for.
pub spec fn has_wanted_desks(free: Set<Phone>, calls: Calls) -> Bool {
  (every phone in free { is_free(calls.lines, phone) }) and every caller: Phone, desk: Phone {
    if waits_for(calls, caller, desk) and is_free(calls.lines, desk) { free.has(desk) }
  }
}

// The caller has the same call, with the same desks and place in the queue, or still has none.
pub spec fn keeps_call(before: Calls, after: Calls, caller: Phone) -> Bool {
  was = before.emergencies.get(caller) else return not after.emergencies.has(caller)
  after.emergencies.get(caller) is some(call)
    and call.number == was.number
    and identical(call.desks, was.desks)
    and call.turn == was.turn
}

// Some of the calls that wait may be given desks, and the rest are as they were.
pub spec fn only_rings(before: Calls, after: Calls) -> Bool {
  every phone: Phone {
    carries_on(before, after, phone)
      and call_spec.keeps_lines(before.lines, after.lines, phone)
      and keeps_call(before, after, phone)
      and (not waits(after, phone)
        or (identical(after.emergencies.get(phone), before.emergencies.get(phone))
          and activity(after.lines, phone) == activity(before.lines, phone)))
  }
}

pub spec fn only_announces(before: Calls, after: Calls) -> Bool {
  call_spec.only_tells(before.lines, after.lines) and every caller: Phone {
    keeps_call(before, after, caller)
      and waits(after, caller) == waits(before, caller)
      and (is_unannounced(before, caller) or not is_unannounced(after, caller))
  }
}

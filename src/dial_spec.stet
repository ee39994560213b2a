// What dialing does to the phones, down to the lines that they're sent. Only claims use this.
import ./call_spec { activity, is_free, refuses, replies, tells, touches_only }
import ./calls { Calls, Lines }
import ./directory { Keys }
import ./draft { Emergency }
import ./names { Phone }
import ./plan { Plan }
import ./plan_spec
import ./protocol { CallerId, Failure }
import ./queue_spec

pub spec fn starts(before: Lines, after: Lines, phone: Phone, now: MonotonicTime) -> Bool {
  if activity(before, phone) != :idle { return refuses(before, after, phone, :not_idle) }
  replies(before, after, phone, :dial_tone, :dialing([], now + 30s))
}

// **At once.** The key that completes a number puts the call through. Until then, the phone gets
// time for another key.
pub spec fn presses(
  before: Lines,
  after: Lines,
  current: Plan,
  phone: Phone,
  key: u8,
  now: MonotonicTime,
) -> Bool {
  some(:dialing(earlier, _)) =
    activity(before, phone) else return refuses(before, after, phone, :not_dialing)
  any keys: Keys {
    keys == earlier + [key] and match current.look_up(phone.site, keys) {
      :unknown => finds_no_number(before, after, current, phone, :unknown)
      :incomplete => replies(before, after, phone, :more, :dialing(keys, now + 30s))
      :extendable(_) => replies(before, after, phone, :waiting, :dialing(keys, now + 4s))
      :complete(callee) => puts_through(before, after, current, phone, keys, callee)
    }
  }
}

// The phone has pressed #, or its time has run out.
pub spec fn finishes(before: Lines, after: Lines, current: Plan, phone: Phone) -> Bool {
  some(:dialing(keys, _)) =
    activity(before, phone) else return refuses(before, after, phone, :not_dialing)
  match current.look_up(phone.site, keys) {
    :unknown => finds_no_number(before, after, current, phone, :unknown)
    :incomplete => finds_no_number(before, after, current, phone, :incomplete)
    :extendable(callee) | :complete(callee) =>
      puts_through(before, after, current, phone, keys, callee)
  }
}

// The phone's outbox is emptied. If that lets its commands be taken again, it has at least the
// whole of its time for the next key.
pub spec fn catches_up(
  before: Lines,
  after: Lines,
  current: Plan,
  phone: Phone,
  now: MonotonicTime,
) -> Bool {
  was = before.get(phone) else return false
  line = after.get(phone) else return false
  line.outbox == ""
    and line.is_closing == was.is_closing
    and if was.activity is :dialing(keys, deadline) and call_spec.is_held_back(before, phone) {
      time = if current.look_up(phone.site, keys) is :extendable(_) { 4s } else { 30s }
      line.activity == :dialing(keys, max(deadline, now + time))
    } else {
      line.activity == was.activity
    }
}

pub spec fn finds_no_number(
  before: Lines,
  after: Lines,
  current: Plan,
  phone: Phone,
  failure: Failure,
) -> Bool {
  gives_up(before, after, phone, if current.draft.declares(phone) { failure } else { :removed })
}

// In an ordinary call, the callee rings unless one of three reasons applies, and then the caller is
// told which.
pub spec fn puts_through(
  before: Lines,
  after: Lines,
  current: Plan,
  caller: Phone,
  dialed: Keys,
  callee: Phone,
) -> Bool {
  if plan_spec.is_emergency_number(current.draft, caller.site, dialed) {
    return gets_help(before, after, current, caller, dialed)
  }

  if not current.draft.declares(caller) { return gives_up(before, after, caller, :removed) }
  if not before.has(callee) { return gives_up(before, after, caller, :offline) }
  if not is_free(before, callee) { return gives_up(before, after, caller, :busy) }
  tells(before, after, caller, :ringing(callee), :calling(callee))
    and (any shown: CallerId {
      tells(before, after, callee, :incoming(shown), :ringing(caller))
        and queue_spec.identifies(current, shown, caller, callee)
    })
    and touches_only(before, after, caller, callee)
}

// **Emergencies.** Nothing about the caller keeps the first free desk from ringing. If there's
// none, the call is queued, and settling it tells the caller whether it can stay there.
pub spec fn gets_help(
  before: Lines,
  after: Lines,
  current: Plan,
  caller: Phone,
  dialed: Keys,
) -> Bool {
  every emergency: Emergency {
    if current.draft.declares_emergency(caller.site, emergency) and emergency.number == dialed {
      if emergency.desks.first_where(desk => is_free(before, desk)) is some(desk) {
        any shown: CallerId {
          queue_spec.rings_desk(before, after, caller, dialed, desk, shown, tells_caller: true)
            and queue_spec.identifies(current, shown, caller, desk)
        }
      } else {
        activity(after, caller) == :queued
          and after.at(caller).outbox == before.at(caller).outbox
          and touches_only(before, after, caller, none)
      }
    }
  }
}

pub spec fn gives_up(before: Lines, after: Lines, caller: Phone, failure: Failure) -> Bool {
  replies(before, after, caller, :failed(failure), :idle)
}

pub spec fn ends_emergency_number(lines: Lines, current: Plan, phone: Phone, key: u8) -> Bool {
  activity(lines, phone) is some(:dialing(earlier, _))
    and plan_spec.is_emergency_number(current.draft, phone.site, earlier + [key])
}

// A phone that has left the plan is told so when its dialing ends, unless it called for help. Any
// other reason would invite it to try again.
pub spec fn owns_up_to_removal(before: Lines, after: Lines, current: Plan, phone: Phone) -> Bool {
  has_ended = activity(before, phone) is some(:dialing(_, _))
    and activity(after, phone) is not some(:dialing(_, _))
  not has_ended or current.draft.declares(phone) or gives_up(before, after, phone, :removed)
}

// What a new plan may do to one phone. It disconnects nobody, and a phone goes on dialing unless
// its keys are now complete. A phone that's idle may be rung by one of those, and calls that wait
// may get desks or be left with none. Every other call stays as it is.
pub spec fn carries_over(
  before: Calls,
  after: Calls,
  previous: Plan,
  next: Plan,
  phone: Phone,
  now: MonotonicTime,
) -> Bool {
  some(:dialing(keys, _)) =
    before.activity(phone) else return queue_spec.carries_on(before, after, phone)
  doing = after.activity(phone)
  match next.look_up(phone.site, keys) {
    :complete(callee) => doing is some(:idle | :ringing(_))
      or if plan_spec.is_emergency_number(next.draft, phone.site, keys) {
        doing is some(:queued | :calling(_))
      } else {
        doing == :calling(callee) and not queue_spec.waits(after, phone)
      }
    :incomplete if previous.look_up(phone.site, keys) is not :incomplete =>
      doing == :dialing(keys, now + 30s)
    :unknown | :incomplete | :extendable(_) => doing == before.activity(phone)
  }
}

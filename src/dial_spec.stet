// What dialing does to the phones, down to the lines that they're sent. Only claims use this.
import ./call_spec { activity, refuses, replies, tells, touches_only }
import ./calls { Activity, Lines }
import ./directory { Keys }
import ./names { Phone }
import ./plan { Plan }
import ./plan_spec
import ./protocol { Failure }

pub spec fn starts(before: Lines, after: Lines, phone: Phone, now: MonotonicTime) -> Bool {
  if activity(before, phone) != :idle { return refuses(before, after, phone, :not_idle) }
  replies(before, after, phone, :dial_tone, :dialing([], now + 30s))
}

// **At once.** The key that completes a number puts the call through. Until then, the phone gets
// time for another key.
pub spec fn presses(
  before: Lines,
  after: Lines,
  current: Plan,
  phone: Phone,
  key: u8,
  now: MonotonicTime,
) -> Bool {
  some(:dialing(earlier, _)) =
    activity(before, phone) else return refuses(before, after, phone, :not_dialing)
  any keys: Keys {
    keys == earlier + [key] and match current.look_up(phone.site, keys) {
      :unknown => finds_no_number(before, after, current, phone, :unknown)
      :incomplete => replies(before, after, phone, :more, :dialing(keys, now + 30s))
      :extendable(_) => replies(before, after, phone, :waiting, :dialing(keys, now + 4s))
      :complete(callee) => puts_through(before, after, current, phone, keys, callee)
    }
  }
}

// The phone has pressed #, or its time has run out.
pub spec fn finishes(before: Lines, after: Lines, current: Plan, phone: Phone) -> Bool {
  some(:dialing(keys, _)) =
    activity(before, phone) else return refuses(before, after, phone, :not_dialing)
  match current.look_up(phone.site, keys) {
    :unknown => finds_no_number(before, after, current, phone, :unknown)
    :incomplete => finds_no_number(before, after, current, phone, :incomplete)
    :extendable(callee) | :complete(callee) =>
      puts_through(before, after, current, phone, keys, callee)
  }
}

pub spec fn finds_no_number(
  before: Lines,
  after: Lines,
  current: Plan,
  phone: Phone,
  failure: Failure,
) -> Bool {
  gives_up(before, after, phone, if current.draft.declares(phone) { failure } else { :removed })
}

// The callee rings, unless one of three reasons applies, and then the caller is told which.
pub spec fn puts_through(
  before: Lines,
  after: Lines,
  current: Plan,
  caller: Phone,
  dialed: [u8],
  callee: Phone,
) -> Bool {
  is_allowed = current.draft.declares(caller)
    or plan_spec.is_emergency_number(current.draft, caller.site, dialed)
  if not is_allowed { return gives_up(before, after, caller, :removed) }
  if not before.has(callee) { return gives_up(before, after, caller, :offline) }
  if not is_free(before, callee) { return gives_up(before, after, caller, :busy) }
  tells(before, after, caller, :ringing(callee), :calling(callee))
    and shows_caller(before, after, current, caller, callee)
    and touches_only(before, after, caller, callee)
}

// **Calling back.** The number that the callee is sent can be dialed there, and reaches the caller.
// A caller who has left the plan is shown by name, with no number.
pub spec fn shows_caller(
  before: Lines,
  after: Lines,
  current: Plan,
  caller: Phone,
  callee: Phone,
) -> Bool {
  if not current.draft.declares(caller) {
    return tells(before, after, callee, :incoming(:removed(caller)), :ringing(caller))
  }

  any number: Keys {
    tells(before, after, callee, :incoming(:number(number)), :ringing(caller))
      and names.can_be_dialed(number)
      and current.reaches(callee.site, number, caller)
  }
}

// **Emergencies.** Nothing about the caller keeps a free desk from ringing.
pub spec fn gets_help(before: Lines, after: Lines, caller: Phone, desk: Phone) -> Bool {
  if is_free(before, desk) {
    tells(before, after, caller, :ringing(desk), :calling(desk))
      and activity(after, desk) == :ringing(caller)
  } else {
    gives_up(before, after, caller, if before.has(desk) { :busy } else { :offline })
  }
}

pub spec fn is_free(lines: Lines, phone: Phone) -> Bool {
  activity(lines, phone) == :idle and not call_spec.is_backed_up(lines, phone)
}

pub spec fn gives_up(before: Lines, after: Lines, caller: Phone, failure: Failure) -> Bool {
  replies(before, after, caller, :failed(failure), :idle)
}

pub spec fn ends_emergency_number(lines: Lines, current: Plan, phone: Phone, key: u8) -> Bool {
  activity(lines, phone) is some(:dialing(earlier, _))
    and plan_spec.is_emergency_number(current.draft, phone.site, earlier + [key])
}

// A phone that has left the plan is told so when its dialing ends, unless it called for help. Any
// other reason would invite it to try again.
pub spec fn owns_up_to_removal(before: Lines, after: Lines, current: Plan, phone: Phone) -> Bool {
  has_ended = activity(before, phone) is some(:dialing(_, _))
    and activity(after, phone) is not some(:dialing(_, _))
  not has_ended or current.draft.declares(phone) or gives_up(before, after, phone, :removed)
}

// What a new plan may do to one phone. It ends no call and disconnects nobody, and a phone goes on
// dialing unless its keys are now complete. A phone that's idle may be rung by one of those.
pub spec fn carries_over(
  before: Activity?,
  after: Activity?,
  previous: Plan,
  next: Plan,
  phone: Phone,
  now: MonotonicTime,
) -> Bool {
  match before {
    some(:dialing(keys, _)) => match next.look_up(phone.site, keys) {
      :complete(callee) => after == :calling(callee) or after is some(:idle | :ringing(_))
      :incomplete if previous.look_up(phone.site, keys) is not :incomplete =>
        after == :dialing(keys, now + 30s)
      :unknown | :incomplete | :extendable(_) => after == before
    }
    some(:idle) => after is some(:idle | :ringing(_))
    some(:queued | :calling(_) | :ringing(_) | :talking(_)) | none => after == before
  }
}

// What each event does to the phones, down to the lines that they're sent. Only claims use this.
// Each function compares the lines before the event with those after it.
import ./calls { Activity, Calls, Lines }
import ./names { Phone }
import ./protocol { Notice, Refusal }

// These are README.md's sizes. calls.stet has its own, so that a slip in one can't change both.
pub const backed_up_size = 16 << 10
const held_back_size = 20 << 10

// It's none if the phone is offline.
pub spec fn activity(lines: Lines, phone: Phone) -> Activity? { lines.get(phone)?.activity }

// The phone is sent this one line, after all that was waiting for it, and is then doing `next`.
pub spec fn tells(
  before: Lines,
  after: Lines,
  phone: Phone,
  notice: Notice,
  next: Activity?,
) -> Bool {
  before.get(phone) is some(was)
    and after.get(phone) is some(line)
    and line.activity == next
    and line.is_closing == was.is_closing
    and notice.line() returns _
    and line.outbox == was.outbox + notice.line() + "\n"
}

// The phone is doing `next` either way, and is sent nothing unless it `is_told`.
pub spec fn tells_if(
  is_told: Bool,
  before: Lines,
  after: Lines,
  phone: Phone,
  notice: Notice,
  next: Activity,
) -> Bool {
  if is_told { return tells(before, after, phone, notice, next) }
  before.get(phone) is some(was)
    and after.get(phone) is some(line)
    and line.activity == next
    and line.is_closing == was.is_closing
    and line.outbox == was.outbox
}

pub spec fn tells_two(
  before: Lines,
  after: Lines,
  phone: Phone,
  first: Notice,
  second: Notice,
  next: Activity,
) -> Bool {
  before.get(phone) is some(was)
    and after.get(phone) is some(line)
    and line.activity == next
    and line.is_closing == was.is_closing
    and first.line() returns _
    and second.line() returns _
    and line.outbox == was.outbox + first.line() + "\n" + second.line() + "\n"
}

// Whatever was waiting for the phone still is, ahead of anything new.
pub spec fn keeps_lines(before: Lines, after: Lines, phone: Phone) -> Bool {
  was = before.get(phone) else return not after.has(phone)
  after.get(phone) is some(line)
    and was.outbox.bytes.is_prefix_of(line.outbox.bytes)
    and line.is_closing == was.is_closing
}

// Phones may be sent lines, and nothing else about them changes.
pub spec fn only_tells(before: Lines, after: Lines) -> Bool {
  every phone: Phone {
    keeps_lines(before, after, phone) and activity(after, phone) == activity(before, phone)
  }
}

// No other phone is sent anything, or has its activity changed.
pub spec fn touches_only(before: Lines, after: Lines, phone: Phone, second: Phone?) -> Bool {
  every other: Phone {
    other == phone or other == second or identical(after.get(other), before.get(other))
  }
}

pub spec fn replies(
  before: Lines,
  after: Lines,
  phone: Phone,
  notice: Notice,
  next: Activity?,
) -> Bool {
  tells(before, after, phone, notice, next) and touches_only(before, after, phone, none)
}

pub spec fn refuses(before: Lines, after: Lines, phone: Phone, refusal: Refusal) -> Bool {
  replies(before, after, phone, :refused(refusal), activity(before, phone))
}

pub spec fn is_backed_up(lines: Lines, phone: Phone) -> Bool {
  lines.get(phone) is some(line) and line.outbox.size >= backed_up_size
}

// The phone's commands aren't taken until it has caught up.
pub spec fn is_held_back(lines: Lines, phone: Phone) -> Bool {
  lines.get(phone) is some(line) and line.outbox.size >= held_back_size
}

// The bytes that are waiting for the phone. Unless it's idle, that counts the one line which may
// end its call, and the longest of those is FAILED offline.
pub spec fn backlog(lines: Lines, phone: Phone) -> Int {
  line = lines.get(phone) else return 0
  line.outbox.size + if line.activity == :idle { 0 } else { 15 }
}

// **Bounded.** A phone that's backed up stays so, and its backlog doesn't grow.
pub spec fn adds_no_backlog(before: Lines, after: Lines, phone: Phone) -> Bool {
  not is_backed_up(before, phone)
    or (is_backed_up(after, phone) and backlog(after, phone) <= backlog(before, phone))
}

pub spec fn is_free(lines: Lines, phone: Phone) -> Bool {
  lines.get(phone) is some(line)
    and line.activity == :idle
    and not is_backed_up(lines, phone)
    and not line.is_closing
}

// ## Calls

pub spec fn answers(before: Lines, after: Lines, callee: Phone) -> Bool {
  some(:ringing(caller)) =
    activity(before, callee) else return refuses(before, after, callee, :not_ringing)
  tells(before, after, callee, :connected, :talking(caller))
    and tells(before, after, caller, :connected, :talking(callee))
    and touches_only(before, after, callee, caller)
}

// **Privacy.** A message goes to the other end of an answered call, and into nothing else.
pub spec fn says(before: Lines, after: Lines, speaker: Phone, message: Text) -> Bool {
  some(:talking(hearer)) =
    activity(before, speaker) else return refuses(before, after, speaker, :not_connected)
  if is_backed_up(before, hearer) { return refuses(before, after, speaker, :backed_up) }
  tells(before, after, hearer, :heard(message), :talking(speaker))
    and tells(before, after, speaker, :ok, :talking(hearer))
    and touches_only(before, after, speaker, hearer)
}

// The phone's call ends, if it has one. But an emergency call that's ringing it is queued again.
pub spec fn releases(before: Calls, after: Lines, phone: Phone) -> Bool {
  match activity(before.lines, phone) {
    some(:ringing(caller)) if before.emergencies.has(caller) => activity(after, caller) == :queued
      and after.at(caller).outbox == before.lines.at(caller).outbox
      and touches_only(before.lines, after, phone, caller)
    some(:calling(other) | :ringing(other) | :talking(other)) => tells(
      before.lines, after, other, :ended, :idle,
    ) and touches_only(before.lines, after, phone, other)
    some(:idle | :dialing(_, _) | :queued) | none => touches_only(before.lines, after, phone, none)
  }
}

pub spec fn hangs_up(before: Calls, after: Lines, phone: Phone) -> Bool {
  releases(before, after, phone) and tells(before.lines, after, phone, :ok, :idle)
}

// The plan that's in force, and what it makes of each phone's commands. Nothing here waits.
part whole_calls

import shared_state { SharedState, Tx, Visitor }
import ./call_spec
import ./calls { Calls }
import ./dial_spec
import ./directory { Keys, Verdict }
import ./dispatch
import ./draft
import ./names { Phone, SiteName }
import ./plan { Plan }
import ./plan_spec
import ./protocol { Command, Failure, Refusal }
import ./queue_spec { follows, is_settled, is_settled_apart_from, settles, settles_after }
import ./sessions { Session, Sessions }

pub shared port Board = SharedState<Switchboard>

pub type Switchboard {
  pub readonly plan: Frozen<Plan> = Frozen.of(Plan.empty()),
  pub readonly revision: Int = 0,
  pub readonly sessions: Sessions = Sessions.empty(),
  calls: Calls = Calls.empty(),  // This is private, since it holds what phones have said.
}
  // **At once.** No phone is ever left waiting with a complete number, even after a new plan.
  claim every phone: Phone {
    if @calls.activity(phone) is some(:dialing(keys, _)) {
      @plan.look_up(phone.site, keys) is not :complete(_)
    }
  }

  // **In turn, and never in silence.** No desk is free while a call waits for it. A queued caller
  // has been told so, and has a desk that's connected. The desks are those of the plan in force.
  claim is_settled(@calls) and follows(@calls, @plan)

  // Only a new plan changes the plan.
  claim every method except [install] { identical(@plan, old @plan) and @revision == old @revision }

  // An extension has a session just while it's taken.
  claim every phone: Phone { @sessions.serials.has(phone) == @calls.lines.has(phone) }

  // Only registering and leaving change whose it is.
  claim every method except [register, leave, visit_tables] { identical(@sessions, old @sessions) }

fn Switchboard.visit_tables(edit self, edit visitor: Visitor) {
  @sessions.visit_tables(edit visitor)
  @calls.visit_tables(edit visitor)
}

pub fn new() -> SharedState<Switchboard> {
  shared_state.new(Switchboard {}, Switchboard.visit_tables)
}

// ## Changing the plan

// Does nothing if this revision or a later one is already in force. A phone that the plan drops
// keeps its connection and its call, which may be an emergency.
pub fn Switchboard.install(
  edit self,
  edit tx: Tx,
  next: Frozen<Plan>,
  revision: Int,
  now: MonotonicTime,
) {
  claim if revision <= old @revision {
    identical(self, old self)
  } else {
    identical(@plan, next) and @revision == revision and every phone: Phone {
      dial_spec.carries_over(old @calls, @calls, old @plan, next, phone, now)
    }
  }

  if revision <= @revision { return }
  announce_removals(edit @calls, edit tx, @plan, next)
  dispatch.follow_plan(edit @calls, edit tx, next, now)
  reread_all_keys(edit @calls, edit tx, @plan, next, now)
  @plan = next
  @revision = revision
}

fn announce_removals(edit calls: Calls, edit tx: Tx, previous: Plan, next: Plan) {
  claim every phone: Phone { calls.activity(phone) == (old calls).activity(phone) }
  claim identical(calls.emergencies, old calls.emergencies)

  dropped =
    calls.lines.keys_where((phone, _) => previous.has_phone(phone) and not next.has_phone(phone))
  for phone in dropped { calls.announce_removal(edit tx, phone) }
}

fn reread_all_keys(edit calls: Calls, edit tx: Tx, previous: Plan, next: Plan, now: MonotonicTime) {
  proved require is_settled(calls), follows(calls, next)
  claim is_settled(calls) and follows(calls, next)
  claim every phone: Phone {
    dial_spec.carries_over(old calls, calls, previous, next, phone, now)
  }

  dialing = calls.dialing_phones()
  for at, phone in dialing {
    invariant every other: Phone {
      dial_spec.carries_over(old calls, calls, previous, next, other, now)
        or (calls.is_dialing(other)
          and calls.activity(other) == (old calls).activity(other)
          and dialing[at..].has(other))
    }

    reread_keys(edit calls, edit tx, phone, previous, next, now)
    dispatch.settle(edit calls, edit tx, next, [phone], now)
  }
}

// A new plan may change what a phone's keys mean. They ring at once if they're now complete, and
// otherwise the phone never has less time for its next key than it was given.
fn reread_keys(
  edit calls: Calls,
  edit tx: Tx,
  phone: Phone,
  previous: Plan,
  next: Plan,
  now: MonotonicTime,
) {
  proved require is_settled(calls), follows(calls, next)
  claim is_settled_apart_from(calls, [phone]) and follows(calls, next)
  claim if (old calls).activity(phone) is some(:dialing(keys, _))
      and next.look_up(phone.site, keys) is :complete(callee) {
    dial_spec.puts_through(old calls.lines, calls.lines, next, phone, keys, callee)
  }

  claim dial_spec.carries_over(old calls, calls, previous, next, phone, now)
  claim every other: Phone {
    other == phone or queue_spec.carries_on(old calls, calls, other)
  }

  :dialing(keys, _) = copy calls.lines.at(phone).activity else return
  verdict = next.look_up(phone.site, keys)
  match verdict {
    :complete(callee) => put_through(edit calls, edit tx, next, phone, keys, callee, now)
    :incomplete if previous.look_up(phone.site, keys) is not :incomplete => {
      calls.postpone(phone, now + time_for_key(verdict))
    }
    :unknown | :incomplete | :extendable(_) => {}
  }
}

// The sites of the phones that are still connected, but have left the plan.
pub fn Switchboard.sites_with_dropped_phones(self) -> Set<SiteName> {
  claim every phone: Phone {
    if @calls.lines.has(phone) and not @plan.draft.declares(phone) { result.has(phone.site) }
  }

  dropped = @calls.lines.keys_where((phone, _) => not @plan.has_phone(phone))
  prove every phone: Phone {
    if @calls.lines.has(phone) and not @plan.draft.declares(phone) { dropped.has(phone) }
  }

  Set.of(dropped.map(phone => phone.site))
}

// ## Lines

pub fn Switchboard.register(edit self, edit tx: Tx, phone: Phone, now: MonotonicTime) -> Session {
  // **Registering.** Every declared extension can register while it's free, and no other can.
  claim succeeds == (@plan.draft.declares(phone) and not (old @calls.lines).has(phone))
  claim if fails { identical(self, old self) }
  claim if succeeds { result.phone == phone and @sessions.is_current(result) }
  claim queue_spec.adds_no_backlog_to_others(old @calls, @calls, phone)

  // It inherits no call and no message from the phone that had the extension before.
  claim if succeeds {
    any joined: Calls {
      joined.lines.get(phone) == calls.Line { activity: :idle, outbox: "" }
        and call_spec.touches_only(old @calls.lines, joined.lines, phone, none)
        and settles_after(old @calls, joined, @calls, phone)
    }
  }

  if not @plan.has_phone(phone) { fail Refusal.no_such_phone }
  @calls.register(phone)
  dispatch.settle(edit @calls, edit tx, @plan, [phone], now)
  @sessions.begin(phone)
}

// The phone gets no more calls, though it may still be sent its last lines.
pub fn Switchboard.start_closing(edit self, phone: Phone) { @calls.start_closing(phone) }

pub fn Switchboard.leave(edit self, edit tx: Tx, phone: Phone, now: MonotonicTime) {
  claim queue_spec.adds_no_backlog_to_others(old @calls, @calls, phone)
  claim not @calls.lines.has(phone) and any released: Calls {
    call_spec.releases(old @calls, released.lines, phone)
      and queue_spec.follows_parting(old @calls, released, @calls, phone)
  }

  dispatch.give_up(edit @calls, edit tx, @plan, phone, :leaves, now)
  @sessions.end(phone)
}

pub fn Switchboard.is_connected(self, phone: Phone) -> Bool { @calls.lines.has(phone) }

pub fn Switchboard.has_output(self, phone: Phone) -> Bool { @calls.has_output(phone) }

pub fn Switchboard.is_held_back(self, phone: Phone) -> Bool {
  claim result == call_spec.is_held_back(@calls.lines, phone)

  @calls.is_held_back(phone)
}

pub fn Switchboard.take_output(edit self, edit tx: Tx, phone: Phone, now: MonotonicTime) -> Text {
  claim queue_spec.adds_no_backlog_to_others(old @calls, @calls, phone)

  // A phone gets its own lines, in order and once.
  claim (old @calls.lines).get(phone) is some(was) and result == was.outbox and any emptied: Calls {
    dial_spec.catches_up(old @calls.lines, emptied.lines, @plan, phone, now)
      and call_spec.touches_only(old @calls.lines, emptied.lines, phone, none)
      and settles_after(old @calls, emptied, @calls, phone)
  }

  // One that's dialing is left with none, so its time can run out again.
  claim if (old @calls).is_dialing(phone) { @calls.lines.at(phone).outbox == "" }

  if @is_held_back(phone) { restart_key_timer(edit @calls, @plan, phone, now) }
  was_backed_up = @calls.is_backed_up(phone)
  output = @calls.take_output(phone)
  if was_backed_up { dispatch.settle(edit @calls, edit tx, @plan, [phone], now) }
  output
}

pub fn Switchboard.refuse(edit self, edit tx: Tx, phone: Phone, refusal: Refusal) {
  claim call_spec.refuses(old @calls.lines, @calls.lines, phone, refusal)

  @calls.refuse(edit tx, phone, refusal)
}

// ## Commands

// Adds one reply to the phone's outbox, ahead of any call that the command frees it for.
pub fn Switchboard.run(edit self, edit tx: Tx, phone: Phone, command: Command, now: MonotonicTime) {
  spec before = old @calls.lines
  claim match command {
    :dial => dial_spec.starts(before, @calls.lines, phone, now)
    :key(key) => any pressed: Calls {
      dial_spec.presses(before, pressed.lines, @plan, phone, key, now)
        and settles_after(old @calls, pressed, @calls, phone)
    }
    :finish => any finished: Calls {
      dial_spec.finishes(before, finished.lines, @plan, phone)
        and settles_after(old @calls, finished, @calls, phone)
    }
    :answer => call_spec.answers(before, @calls.lines, phone)
    :say(message) => call_spec.says(before, @calls.lines, phone, message)
    :hang_up => any released: Calls {
      call_spec.hangs_up(old @calls, released.lines, phone)
        and queue_spec.follows_parting(old @calls, released, @calls, phone)
    }
  }

  claim if command is :finish
      or (command is :key(key) and not dial_spec.ends_emergency_number(before, @plan, phone, key)) {
    dial_spec.owns_up_to_removal(before, @calls.lines, @plan, phone)
  }

  // **Bounded.** However often a desk declines, it adds to no phone's backlog but its own.
  claim if command is :hang_up {
    queue_spec.adds_no_backlog_to_others(old @calls, @calls, phone)
  }

  // Nothing that one phone does disturbs another that's dialing.
  claim every other: Phone {
    if other != phone and (old @calls).is_dialing(other) {
      @calls.activity(other) == (old @calls).activity(other)
    }
  }

  match command {
    :dial => @start_dialing(edit tx, phone, now)
    :key(key) => @press(edit tx, phone, key, now)
    :finish => @finish_dialing(edit tx, phone, @dialed_by(phone), now)
    :answer => @calls.answer(edit tx, phone)
    :say(message) => @calls.say(edit tx, phone, message)
    :hang_up => dispatch.give_up(edit @calls, edit tx, @plan, phone, :hangs_up, now)
  } catch refusal {
    @refuse(edit tx, phone, refusal)
  }
}

// ## Dialing

// How long a phone has for its next key, given what its keys so far mean.
fn time_for_key(verdict: Verdict) -> Duration {
  if verdict is :extendable(_) { 4s } else { 30s }
}

// A key only counts after DIAL. Otherwise the rest of a wrong number would start a new call.
fn Switchboard.start_dialing(edit self, edit tx: Tx, phone: Phone, now: MonotonicTime) {
  if @calls.lines.at(phone).activity is not :idle { fail Refusal.not_idle }
  @calls.wait_for_key(edit tx, phone, [], now + time_for_key(:incomplete), :dial_tone)
}

fn Switchboard.dialed_by(self, phone: Phone) -> Keys {
  :dialing(keys, _) = @calls.lines.at(phone).activity else fail Refusal.not_dialing
  keys
}

fn Switchboard.press(edit self, edit tx: Tx, phone: Phone, key: u8, now: MonotonicTime) {
  claim if (old @calls).is_dialing(phone) {
    succeeds and any pressed: Calls {
      dial_spec.presses(old @calls.lines, pressed.lines, @plan, phone, key, now)
        and settles_after(old @calls, pressed, @calls, phone)
    }
  } else {
    fails Refusal.not_dialing and identical(self, old self)
  }

  claim if not dial_spec.ends_emergency_number(old @calls.lines, @plan, phone, key) {
    dial_spec.owns_up_to_removal(old @calls.lines, @calls.lines, @plan, phone)
  }

  keys = @dialed_by(phone) + [key]
  verdict = @plan.look_up(phone.site, keys)
  match verdict {
    :unknown => fail_dialing(edit @calls, edit tx, @plan, phone, :unknown)
    :incomplete => @calls.wait_for_key(edit tx, phone, keys, now + time_for_key(verdict), :more)
    :extendable(_) =>
      @calls.wait_for_key(edit tx, phone, keys, now + time_for_key(verdict), :waiting)
    :complete(callee) => put_through(edit @calls, edit tx, @plan, phone, keys, callee, now)
  }

  prove dial_spec.presses(old @calls.lines, @calls.lines, @plan, phone, key, now)
  prove if not @plan.draft.declares(phone) and @calls.activity(phone) == :idle {
    is_settled(@calls)
  }

  // This names the state that the first claim says exists, which keeps its proof quick.
  spec between = @calls
  prove queue_spec.changes_only(old @calls, between, phone)
  dispatch.settle(edit @calls, edit tx, @plan, [phone], now)
  prove settles_after(old @calls, between, @calls, phone)  // This completes the first claim.
}

// When the switch stops waiting for this phone's next key, if it's dialing.
pub fn Switchboard.deadline(self, phone: Phone) -> MonotonicTime? {
  claim if @calls.activity(phone) is some(:dialing(_, deadline)) {
    result == deadline
  } else {
    result is none
  }

  if @calls.lines.at(phone).activity is :dialing(_, deadline) { deadline } else { none }
}

pub fn Switchboard.check_deadline(edit self, edit tx: Tx, phone: Phone, now: MonotonicTime) {
  // Dialing ends when its time is up, and no sooner. A key may be waiting among commands that are
  // held back, so it never ends then.
  claim if (old @calls).activity(phone) is some(:dialing(_, deadline))
      and now >= deadline
      and not call_spec.is_held_back(old @calls.lines, phone) {
    any finished: Calls {
      dial_spec.finishes(old @calls.lines, finished.lines, @plan, phone)
        and settles_after(old @calls, finished, @calls, phone)
    }
  } else {
    identical(self, old self)
  }

  claim dial_spec.owns_up_to_removal(old @calls.lines, @calls.lines, @plan, phone)

  if @is_held_back(phone) { return }
  if @calls.lines.at(phone).activity is :dialing(keys, deadline) and now >= deadline {
    @finish_dialing(edit tx, phone, keys, now)
  }
}

// The keys that were held back have yet to be run, so the phone's time for them starts again.
fn restart_key_timer(edit calls: Calls, current: Plan, phone: Phone, now: MonotonicTime) {
  :dialing(keys, deadline) = copy calls.lines.at(phone).activity else return
  calls.postpone(phone, max(deadline, now + time_for_key(current.look_up(phone.site, keys))))
}

fn Switchboard.finish_dialing(
  edit self,
  edit tx: Tx,
  phone: Phone,
  keys: Keys,
  now: MonotonicTime,
) {
  proved require @calls.activity(phone) is some(:dialing(dialed, _)) and dialed == keys
  claim any finished: Calls {
    dial_spec.finishes(old @calls.lines, finished.lines, @plan, phone)
      and settles_after(old @calls, finished, @calls, phone)
  }

  claim dial_spec.owns_up_to_removal(old @calls.lines, @calls.lines, @plan, phone)

  match @plan.look_up(phone.site, keys) {
    :unknown => fail_dialing(edit @calls, edit tx, @plan, phone, :unknown)
    :incomplete => fail_dialing(edit @calls, edit tx, @plan, phone, :incomplete)
    :extendable(callee) | :complete(callee) =>
      put_through(edit @calls, edit tx, @plan, phone, keys, callee, now)
  }

  prove dial_spec.finishes(old @calls.lines, @calls.lines, @plan, phone)
  prove if not @plan.draft.declares(phone) and @calls.activity(phone) == :idle {
    is_settled(@calls)
  }

  dispatch.settle(edit @calls, edit tx, @plan, [phone], now)
}

// A phone that has left the plan is told that instead, since it hasn't simply misdialed.
fn fail_dialing(edit calls: Calls, edit tx: Tx, current: Plan, phone: Phone, failure: Failure) {
  proved require calls.is_dialing(phone), is_settled(calls), follows(calls, current)
  claim dial_spec.finds_no_number(old calls.lines, calls.lines, current, phone, failure)
  claim is_settled_apart_from(calls, [phone]) and follows(calls, current)

  calls.fail_call(edit tx, phone, if current.has_phone(phone) { failure } else { :removed })
}

fn put_through(
  edit calls: Calls,
  edit tx: Tx,
  current: Plan,
  caller: Phone,
  dialed: Keys,
  callee: Phone,
  now: MonotonicTime,
) {
  proved require calls.is_dialing(caller), current.draft.declares(callee)
  proved require is_settled(calls), follows(calls, current)
  claim dial_spec.puts_through(old calls.lines, calls.lines, current, caller, dialed, callee)
  claim calls.emergencies.has(caller)
    == plan_spec.is_emergency_number(current.draft, caller.site, dialed)
  claim queue_spec.changes_only(old calls, calls, caller)
  claim is_settled_apart_from(calls, [caller]) and follows(calls, current)
  claim every other: Phone {
    other == caller or queue_spec.carries_on(old calls, calls, other)
  }

  // A phone that has left the plan has no number to be called back on, and may only call for help.
  if current.is_emergency_number(caller.site, dialed) {
    dispatch.begin(edit calls, edit tx, current, caller, dialed, now)
  } else if current.caller_number(callee.site, caller) is some(number) {
    calls.ring(edit tx, caller, callee, :number(number))
  } else {
    calls.fail_call(edit tx, caller, :removed)
  }
}

// ## Desks that don't answer

// When `check_desks` next has to be called.
pub fn Switchboard.next_desk_check(self, now: MonotonicTime) -> MonotonicTime {
  dispatch.next_check(@calls, now)
}

pub fn Switchboard.check_desks(edit self, edit tx: Tx, now: MonotonicTime) {
  claim every phone: Phone {
    call_spec.adds_no_backlog(old @calls.lines, @calls.lines, phone)
  }

  claim any marked: Calls {
    queue_spec.marks_overdue(old @calls, marked, now) and settles(marked, @calls)
  }

  dispatch.check_desks(edit @calls, edit tx, @plan, now)
}

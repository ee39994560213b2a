// The plan that's in force, the phones that are online, and their calls. Nothing here waits.
import shared_state { SharedState, Table, Tx, Visitor }
import tasks
import ./directory { Keys }
import ./names { Phone }
import ./plan { Plan }
import ./protocol { Command, Failure, Notice, Refusal }

// How long the switch waits for another key, after keys that are a number and after keys that
// aren't one yet.
const extendable_timeout = 4s
const incomplete_timeout = 30s

// A phone with this much still to be sent isn't given more. It's never disconnected for that, or a
// caller could knock an emergency desk off the switch by flooding it.
const max_outbox_size = 16 << 10

const output_added = tasks.Notify.new()

pub shared port Board = SharedState<Switchboard>

// The two ends of a call always name each other, as :calling and :ringing, or both as :talking.
type Activity =
  | idle
  | dialing(keys: Keys, deadline: MonotonicTime)
  | calling(Phone)
  | ringing(Phone)
  | talking(Phone)

data Line { activity: Activity = :idle, outbox: Text = "" }

fn Line.is_backed_up(self) -> Bool { @outbox.size >= max_outbox_size }

pub type Switchboard {
  pub readonly plan: Frozen<Plan> = Frozen.of(Plan.empty()),
  pub readonly revision: Int = 0,
  lines: Table<Phone, Line> = Table(),
}

fn Switchboard.visit_tables(edit self, edit visitor: Visitor) { @lines.visit(edit visitor) }

pub fn new() -> SharedState<Switchboard> {
  shared_state.new(Switchboard {}, Switchboard.visit_tables)
}

// Does nothing if this revision or a later one is already in force. A phone that the plan drops
// keeps its connection and its call, which may be an emergency.
pub fn Switchboard.install(
  edit self,
  edit tx: Tx,
  next: Frozen<Plan>,
  revision: Int,
  now: MonotonicTime,
) {
  if revision <= @revision { return }
  dropped = @lines.keys_where((phone, _) => @plan.has_phone(phone) and not next.has_phone(phone))
  for phone in dropped { @tell(edit tx, phone, :removed) }

  previous = replace(edit @plan, next)
  @revision = revision
  for phone in @lines.keys_where((_, line) => line.activity is :dialing(_, _)) {
    @reread_keys(edit tx, phone, previous, now)
  }
}

// A new plan may change what a phone's keys mean. They ring at once if they're now complete, and
// otherwise the phone never has less time for its next key than it was given.
fn Switchboard.reread_keys(
  edit self,
  edit tx: Tx,
  phone: Phone,
  previous: Plan,
  now: MonotonicTime,
) {
  :dialing(keys, _) = copy @lines.at(phone).activity else return
  match @plan.look_up(phone.site, keys) {
    :complete(callee) => @ring(edit tx, phone, callee)
    :incomplete if previous.look_up(phone.site, keys) is not :incomplete => {
      @lines.at_to_edit(phone).activity = :dialing(keys, now + incomplete_timeout)
    }
    :unknown | :incomplete | :extendable(_) => {}
  }
}

// ## Lines

pub fn Switchboard.register(edit self, phone: Phone) {
  if not @plan.has_phone(phone) { fail Refusal.no_such_phone }
  if @lines.has(phone) { fail Refusal.taken }
  @lines.put(phone, Line {})
}

pub fn Switchboard.leave(edit self, edit tx: Tx, phone: Phone) {
  @release_other_end(edit tx, phone)
  @lines.remove(phone)
}

// This is woken whenever the phone's outbox grows.
pub fn output_key(phone: Phone) -> tasks.Notify { output_added.derive_from_text("{phone}") }

pub fn Switchboard.has_output(self, phone: Phone) -> Bool { not @lines.at(phone).outbox.is_empty() }

pub fn Switchboard.take_output(edit self, phone: Phone) -> Text {
  replace(edit @lines.at_to_edit(phone).outbox, "")
}

pub fn Switchboard.tell(edit self, edit tx: Tx, phone: Phone, notice: Notice) {
  @lines.at_to_edit(phone).outbox.add("{notice.line()}\n")
  tx.wake_all(output_key(phone))
}

// Gives a phone a new activity, and tells it so.
fn Switchboard.move(edit self, edit tx: Tx, phone: Phone, take activity: Activity, notice: Notice) {
  @lines.at_to_edit(phone).activity = activity
  @tell(edit tx, phone, notice)
}

// ## Commands

// Adds exactly one reply to the phone's outbox.
pub fn Switchboard.run(edit self, edit tx: Tx, phone: Phone, command: Command, now: MonotonicTime) {
  match command {
    :dial => @start_dialing(edit tx, phone, now)
    :key(key) => @press(edit tx, phone, key, now)
    :finish => @finish_dialing(edit tx, phone, @dialed_by(phone))
    :answer => @answer(edit tx, phone)
    :say(message) => @say(edit tx, phone, message)
    :hang_up => @hang_up(edit tx, phone)
  } catch refusal {
    @tell(edit tx, phone, :refused(refusal))
  }
}

// ## Dialing

// A key only counts after DIAL. Otherwise the rest of a wrong number would start a new call.
fn Switchboard.start_dialing(edit self, edit tx: Tx, phone: Phone, now: MonotonicTime) {
  if @lines.at(phone).activity is not :idle { fail Refusal.not_idle }
  @move(edit tx, phone, :dialing([], now + incomplete_timeout), :dial_tone)
}

fn Switchboard.dialed_by(self, phone: Phone) -> Keys {
  :dialing(keys, _) = @lines.at(phone).activity else fail Refusal.not_dialing
  keys
}

fn Switchboard.press(edit self, edit tx: Tx, phone: Phone, key: u8, now: MonotonicTime) {
  keys = @dialed_by(phone) + [key]
  match @plan.look_up(phone.site, keys) {
    :unknown => @fail_call(edit tx, phone, :unknown)
    :incomplete => @move(edit tx, phone, :dialing(keys, now + incomplete_timeout), :more)
    :extendable(_) => @move(edit tx, phone, :dialing(keys, now + extendable_timeout), :waiting)
    :complete(callee) => @ring(edit tx, phone, callee)
  }
}

// When the switch stops waiting for this phone's next key, if it's dialing.
pub fn Switchboard.deadline(self, phone: Phone) -> MonotonicTime? {
  if @lines.at(phone).activity is :dialing(_, deadline) { deadline } else { none }
}

pub fn Switchboard.check_deadline(edit self, edit tx: Tx, phone: Phone, now: MonotonicTime) {
  if @lines.at(phone).activity is :dialing(keys, deadline) and now >= deadline {
    @finish_dialing(edit tx, phone, keys)
  }
}

fn Switchboard.finish_dialing(edit self, edit tx: Tx, phone: Phone, keys: [u8]) {
  match @plan.look_up(phone.site, keys) {
    :unknown => @fail_call(edit tx, phone, :unknown)
    :incomplete => @fail_call(edit tx, phone, :incomplete)
    :extendable(callee) | :complete(callee) => @ring(edit tx, phone, callee)
  }
}

fn Switchboard.fail_call(edit self, edit tx: Tx, caller: Phone, failure: Failure) {
  @move(edit tx, caller, :idle, :failed(failure))
}

// ## Calls

fn Switchboard.ring(edit self, edit tx: Tx, caller: Phone, callee: Phone) {
  // A phone that has left the plan since it registered has no number to be called back on.
  number =
    @plan.caller_number(callee.site, caller) else return @fail_call(edit tx, caller, :removed)
  line = @lines.get(callee) else return @fail_call(edit tx, caller, :offline)
  if line.activity is not :idle or line.is_backed_up() { return @fail_call(edit tx, caller, :busy) }

  @move(edit tx, caller, :calling(callee), :ringing(callee))
  @move(edit tx, callee, :ringing(caller), :incoming(number))
}

// Text only flows after an answer, so a message that was meant for a call that has just ended can't
// go to the next caller.
fn Switchboard.answer(edit self, edit tx: Tx, callee: Phone) {
  :ringing(caller) = copy @lines.at(callee).activity else fail Refusal.not_ringing
  @move(edit tx, callee, :talking(caller), :connected)
  @move(edit tx, caller, :talking(callee), :connected)
}

fn Switchboard.say(edit self, edit tx: Tx, speaker: Phone, message: Str) {
  :talking(hearer) = @lines.at(speaker).activity else fail Refusal.not_connected
  if @lines.at(hearer).is_backed_up() { fail Refusal.backed_up }
  @tell(edit tx, hearer, :heard(message))
  @tell(edit tx, speaker, :ok)
}

fn Switchboard.hang_up(edit self, edit tx: Tx, phone: Phone) {
  @release_other_end(edit tx, phone)
  @move(edit tx, phone, :idle, :ok)
}

fn Switchboard.release_other_end(edit self, edit tx: Tx, phone: Phone) {
  match @lines.at(phone).activity {
    :idle | :dialing(_, _) => {}
    :calling(other) | :ringing(other) | :talking(other) => @move(edit tx, other, :idle, :ended)
  }
}

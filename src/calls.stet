// The phones that are online, what each is doing, and what's waiting to be sent to it. This module
// knows nothing of the plan, and is the only one that can put a phone in a call or send it a line.
import shared_state { Table, Tx, Visitor }
import tasks
import ./call_spec
import ./directory { Keys }
import ./draft { Desks }
import ./names { Phone }
import ./protocol { CallerId, Failure, Notice, Refusal }
import ./queue_spec

// A phone is *backed up* once this much is waiting to go to it, and then it gets no messages or
// calls. It's never disconnected for that, or a caller could knock an emergency desk off the switch
// by flooding it.
const backed_up_size = 16 << 10

// Its own commands are run until their replies add another 4 KiB, and are then *held back*.
const held_back_size = backed_up_size + (4 << 10)

const output_added = tasks.Notify.new()

pub type Activity =
  | idle
  | dialing(keys: Keys, deadline: MonotonicTime)
  | queued  // It has an emergency call that's ringing no desk.
  | calling(Phone)
  | ringing(Phone)
  | talking(Phone)

pub data Line {
  activity: Activity = :idle,
  outbox: Text = "",
  // Its connection is ending. That empties its outbox, but mustn't make it free.
  is_closing: Bool = false,
}

fn Line.is_backed_up(self) -> Bool { @outbox.size >= backed_up_size }

pub type Lines = Table<Phone, Line>

// An emergency call that hasn't been answered.
pub data EmergencyCall {
  number: Keys,
  desks: Desks,
  turn: Int,  // A call that was dialed earlier has a lower one.
  last_desk: Phone? = none,
  deadline: MonotonicTime? = none,  // When it will start to wait, if it isn't waiting yet.
  // Whether QUEUED and HOLDING have been sent since a desk was last rung. They count as sent even
  // to a phone that was too backed up to get them, so that they aren't made up later.
  has_told_caller: Bool = false,
  has_told_desks: Bool = false,
}

// A call waits while it's queued, and once it has rung one desk for too long.
pub fn EmergencyCall.is_waiting(self) -> Bool { @deadline is none }

// Whether the caller has yet to get the line that ends its dialing.
fn EmergencyCall.is_new(self) -> Bool { @last_desk is none and not @has_told_caller }

// Each is listed under its caller.
pub type Emergencies = Table<Phone, EmergencyCall>

pub type Calls {
  pub readonly lines: Lines = Table(),
  pub readonly emergencies: Emergencies = Table(),
  pub readonly next_turn: Int = 0,
}
  // **One call.** The two ends of a call are different phones, which are online and name each
  // other.
  claim every phone: Phone {
    match @activity(phone) {
      some(:calling(other)) => @activity(other) == :ringing(phone)
      some(:ringing(other)) => @activity(other) == :calling(phone)
      some(:talking(other)) => @activity(other) == :talking(phone) and other != phone
      some(:idle | :dialing(_, _) | :queued) | none => true
    }
  }

  // **Never lost.** An emergency call that hasn't been answered is queued or ringing a desk.
  claim every caller: Phone {
    if @emergencies.get(caller) is some(call) {
      call.turn < @next_turn and match @activity(caller) {
        some(:queued) => call.deadline is none
        some(:calling(desk)) => call.last_desk == desk
          and not call.has_told_caller
          and (call.deadline is none or not call.has_told_desks)
        else => false
      }
    } else {
      @activity(caller) != :queued
    }
  }

  // Unless its own caller gives up, it only stops being one if that caller is told why.
  claim every method except [hang_up, leave] {
    every caller: Phone {
      if (old @emergencies).has(caller) and not @emergencies.has(caller) {
        (@activity(caller) is some(:talking(desk))
            and call_spec.tells(old @lines, @lines, caller, :connected, :talking(desk)))
          or call_spec.tells(old @lines, @lines, caller, :failed(:offline), :idle)
      }
    }
  }

pub spec fn Calls.activity(self, phone: Phone) -> Activity? { call_spec.activity(@lines, phone) }

pub spec fn Calls.is_dialing(self, phone: Phone) -> Bool {
  @activity(phone) is some(:dialing(_, _))
}

pub fn Calls.empty() -> Calls { Calls {} }

pub fn Calls.visit_tables(edit self, edit visitor: Visitor) {
  @lines.visit(edit visitor)
  @emergencies.visit(edit visitor)
}

// ## Lines

pub fn Calls.register(edit self, phone: Phone) {
  if @lines.has(phone) { fail Refusal.taken }
  @lines.put(phone, Line {})
}

pub fn Calls.start_closing(edit self, phone: Phone) { @lines.at_to_edit(phone).is_closing = true }

pub fn Calls.leave(edit self, edit tx: Tx, phone: Phone) {
  claim call_spec.releases(old self, @lines, phone) and not @lines.has(phone)
  claim queue_spec.withdraws(old self, self, phone)

  release_other_end(edit @lines, edit @emergencies, edit tx, phone)
  @emergencies.remove(phone)
  @lines.remove(phone)
  tx.wake_all(output_key(phone))
}

// This is woken whenever the phone's outbox grows, and when it leaves.
pub fn output_key(phone: Phone) -> tasks.Notify { output_added.derive_from_text("{phone}") }

pub fn Calls.has_output(self, phone: Phone) -> Bool { not @lines.at(phone).outbox.is_empty() }

pub fn Calls.is_backed_up(self, phone: Phone) -> Bool { @lines.at(phone).is_backed_up() }

pub fn Calls.is_held_back(self, phone: Phone) -> Bool {
  @lines.at(phone).outbox.size >= held_back_size
}

pub fn Calls.is_free(self, phone: Phone) -> Bool {
  claim result == call_spec.is_free(@lines, phone)

  @lines.get(phone) is some(line)
    and line.activity is :idle
    and not line.is_backed_up()
    and not line.is_closing
}

pub fn Calls.take_output(edit self, phone: Phone) -> Text {
  replace(edit @lines.at_to_edit(phone).outbox, "")
}

pub fn Calls.refuse(edit self, edit tx: Tx, phone: Phone, refusal: Refusal) {
  tell(edit @lines, edit tx, phone, :refused(refusal))
}

pub fn Calls.announce_removal(edit self, edit tx: Tx, phone: Phone) {
  tell(edit @lines, edit tx, phone, :removed)
}

fn tell(edit lines: Lines, edit tx: Tx, phone: Phone, notice: Notice) {
  claim call_spec.replies(old lines, lines, phone, notice, call_spec.activity(old lines, phone))

  lines.at_to_edit(phone).outbox.add("{notice.line()}\n")
  tx.wake_all(output_key(phone))
}

// Gives a phone a new activity, and tells it so.
fn move(edit lines: Lines, edit tx: Tx, phone: Phone, take activity: Activity, notice: Notice) {
  claim call_spec.replies(old lines, lines, phone, notice, old activity)

  lines.at_to_edit(phone).activity = activity
  tell(edit lines, edit tx, phone, notice)
}

// ## Dialing

pub fn Calls.dialing_phones(self) -> List<Phone> {
  claim every phone: Phone {
    if @is_dialing(phone) { result.has(phone) }
  }

  @lines.keys_where((_, line) => line.activity is :dialing(_, _))
}

pub fn Calls.wait_for_key(
  edit self,
  edit tx: Tx,
  phone: Phone,
  take keys: Keys,
  deadline: MonotonicTime,
  prompt: Notice,
) {
  proved require @activity(phone) == :idle or @is_dialing(phone)
  proved require prompt is :dial_tone | :more | :waiting

  move(edit @lines, edit tx, phone, :dialing(keys, deadline), prompt)
}

pub fn Calls.postpone(edit self, phone: Phone, deadline: MonotonicTime) {
  claim if (old @lines).get(phone) is some(was) and was.activity is :dialing(keys, _) {
    identical(@lines.get(phone), Line { ..was, activity: :dialing(keys, deadline) })
  }

  claim call_spec.touches_only(old @lines, @lines, phone, none)
    and identical(@emergencies, old @emergencies)

  edit activity = @lines.at_to_edit(phone).activity
  if activity is :dialing(keys, _) { activity = :dialing(keys, deadline) }
}

pub fn Calls.fail_call(edit self, edit tx: Tx, caller: Phone, failure: Failure) {
  proved require @is_dialing(caller)
    or (queue_spec.is_stranded(self, caller) and failure is :offline)

  move(edit @lines, edit tx, caller, :idle, :failed(failure))
  @emergencies.remove(caller)
}

// ## Calls

pub fn Calls.ring(edit self, edit tx: Tx, caller: Phone, callee: Phone, caller_id: CallerId) {
  proved require @is_dialing(caller)

  // **In turn.** An ordinary call never gets a desk that an emergency call waits for.
  proved require every other: Phone {
    not (queue_spec.waits_for(self, other, callee) and call_spec.is_free(@lines, callee))
  }

  if not @lines.has(callee) { return @fail_call(edit tx, caller, :offline) }
  if not @is_free(callee) { return @fail_call(edit tx, caller, :busy) }

  move(edit @lines, edit tx, caller, :calling(callee), :ringing(callee))
  move(edit @lines, edit tx, callee, :ringing(caller), :incoming(caller_id))
}

// Text only flows after an answer, so a message that was meant for a call that has just ended can't
// go to the next caller.
pub fn Calls.answer(edit self, edit tx: Tx, callee: Phone) {
  :ringing(caller) = copy @lines.at(callee).activity else fail Refusal.not_ringing
  move(edit @lines, edit tx, callee, :talking(caller), :connected)
  move(edit @lines, edit tx, caller, :talking(callee), :connected)
  @emergencies.remove(caller)
}

pub fn Calls.say(edit self, edit tx: Tx, speaker: Phone, message: Str) {
  :talking(hearer) = @lines.at(speaker).activity else fail Refusal.not_connected
  if @is_backed_up(hearer) { fail Refusal.backed_up }
  tell(edit @lines, edit tx, hearer, :heard(message))
  tell(edit @lines, edit tx, speaker, :ok)
}

pub fn Calls.hang_up(edit self, edit tx: Tx, phone: Phone) {
  claim call_spec.hangs_up(old self, @lines, phone)
  claim queue_spec.withdraws(old self, self, phone)

  release_other_end(edit @lines, edit @emergencies, edit tx, phone)
  @emergencies.remove(phone)
  move(edit @lines, edit tx, phone, :idle, :ok)
}

// The phone, and the other end of its call if it has one.
pub fn Calls.ends_of_call(self, phone: Phone) -> List<Phone> {
  match @lines.at(phone).activity {
    :idle | :dialing(_, _) | :queued => [phone]
    :calling(other) | :ringing(other) | :talking(other) => [phone, other]
  }
}

// A desk can't end an emergency call that it hasn't answered, so that goes back in the queue.
fn release_other_end(edit lines: Lines, edit emergencies: Emergencies, edit tx: Tx, phone: Phone) {
  match lines.at(phone).activity {
    :idle | :dialing(_, _) | :queued => {}
    :ringing(caller) if emergencies.has(caller) => {
      emergencies.at_to_edit(caller).deadline = none
      lines.at_to_edit(caller).activity = :queued
    }
    :calling(other) | :ringing(other) | :talking(other) =>
      move(edit lines, edit tx, other, :idle, :ended)
  }
}

// ## Emergency calls

pub fn Calls.is_queued(self, phone: Phone) -> Bool { @lines.get(phone)?.activity is some(:queued) }

pub fn Calls.has_emergencies(self) -> Bool {
  claim result == any caller: Phone { @emergencies.has(caller) }

  @emergencies.any((_, _) => true)
}

pub fn Calls.emergency_callers(self) -> List<Phone> {
  claim every phone: Phone { result.has(phone) == @emergencies.has(phone) }

  @emergencies.keys()
}

pub fn Calls.phone_rung_by(self, caller: Phone) -> Phone? {
  if @lines.at(caller).activity is :calling(callee) { callee } else { none }
}

// Puts a call at the back of the queue. The caller has yet to be told what becomes of it.
pub fn Calls.queue(edit self, caller: Phone, number: Keys, desks: Desks) {
  proved require @is_dialing(caller)
  claim every other: Phone {
    if (old @emergencies).get(other) is some(earlier) {
      earlier.turn < @emergencies.at(caller).turn
    }
  }

  claim @emergencies.get(caller) is some(call)
    and identical(call, EmergencyCall { number, desks, turn: old @next_turn })
  claim (old @lines).get(caller) is some(was)
    and identical(@lines.get(caller), Line { ..was, activity: :queued })
  claim call_spec.touches_only(old @lines, @lines, caller, none)
  claim queue_spec.changes_only(old self, self, caller)

  @lines.at_to_edit(caller).activity = :queued
  @emergencies.put(caller, EmergencyCall { number, desks, turn: @next_turn })
  @next_turn += 1
}

pub fn Calls.set_desks(edit self, caller: Phone, desks: Desks) {
  claim (old @emergencies).get(caller) is some(was)
    and identical(@emergencies.get(caller), EmergencyCall { ..was, desks })
  claim identical(@lines, old @lines) and queue_spec.changes_only(old self, self, caller)

  @emergencies.at_to_edit(caller).desks = desks
}

pub fn Calls.start_waiting(edit self, caller: Phone) {
  claim (old @emergencies).get(caller) is some(was)
    and identical(@emergencies.get(caller), EmergencyCall { ..was, deadline: none })
  claim identical(@lines, old @lines) and queue_spec.changes_only(old self, self, caller)

  @emergencies.at_to_edit(caller).deadline = none
}

// Desks can move a call without end, so a caller that's backed up is only told how it began.
fn move_caller(
  edit lines: Lines,
  edit tx: Tx,
  caller: Phone,
  call: EmergencyCall,
  take activity: Activity,
  notice: Notice,
) {
  spec is_told = call.is_new() or not call_spec.is_backed_up(old lines, caller)
  claim call_spec.tells_if(is_told, old lines, lines, caller, notice, old activity)
  claim call_spec.touches_only(old lines, lines, caller, none)

  lines.at_to_edit(caller).activity = activity
  if call.is_new() or not lines.at(caller).is_backed_up() {
    tell(edit lines, edit tx, caller, notice)
  }
}

// Any desk that was still ringing for the call stops.
pub fn Calls.ring_desk(
  edit self,
  edit tx: Tx,
  caller: Phone,
  desk: Phone,
  caller_id: CallerId,
  deadline: MonotonicTime,
) {
  proved require queue_spec.may_ring(self, caller, desk)
  claim queue_spec.rings_desk(
    old @lines,
    @lines,
    caller,
    (old @emergencies).at(caller).number,
    desk,
    caller_id,
    queue_spec.hears_progress(old self, caller),
  )

  release_other_end(edit @lines, edit @emergencies, edit tx, caller)
  edit call = @emergencies.at_to_edit(caller)
  move_caller(edit @lines, edit tx, caller, call, :calling(desk), :ringing(desk))
  call = EmergencyCall {
    ..call,
    last_desk: desk,
    deadline,
    has_told_caller: false,
    has_told_desks: false,
  }

  tell(edit @lines, edit tx, desk, :emergency(call.number, caller))
  move(edit @lines, edit tx, desk, :ringing(caller), :incoming(caller_id))
}

// HOLDING and MISSED go neither to the caller, nor to a desk that's offline or backed up.
fn Calls.may_tell_desk(self, desk: Phone, caller: Phone) -> Bool {
  desk != caller and @lines.get(desk) is some(line) and not line.is_backed_up()
}

// Tells a queued caller, and a waiting call's desks, whatever they haven't been told.
pub fn Calls.announce_wait(edit self, edit tx: Tx, caller: Phone) {
  claim not queue_spec.is_unannounced(self, caller)
  claim if not queue_spec.is_unannounced(old self, caller) { identical(self, old self) }
  claim if old @activity(caller) == :queued and not (old @emergencies).at(caller).has_told_caller {
    call_spec.tells_if(
      queue_spec.hears_progress(old self, caller),
      old @lines,
      @lines,
      caller,
      :queued,
      :queued,
    )
  }

  claim queue_spec.only_announces(old self, self)
  claim queue_spec.bounds_all_backlogs(old self, self)

  call = copy @emergencies.get(caller) else return
  if @is_queued(caller) and not call.has_told_caller {
    move_caller(edit @lines, edit tx, caller, call, :queued, :queued)
    @emergencies.at_to_edit(caller).has_told_caller = true
  }

  if call.is_waiting() and not call.has_told_desks {
    notice = Notice.holding(call.number, caller)
    ringing = @phone_rung_by(caller)
    spec told = @lines
    for desk in call.desks {
      invariant call_spec.only_tells(told, @lines)
        and identical(@lines.get(caller), told.get(caller))
      invariant every phone: Phone { call_spec.adds_no_backlog(told, @lines, phone) }

      if desk != ringing and @may_tell_desk(desk, caller) {
        tell(edit @lines, edit tx, desk, notice)
      }
    }

    @emergencies.at_to_edit(caller).has_told_desks = true
  }
}

pub fn Calls.announce_missed(
  edit self,
  edit tx: Tx,
  desk: Phone,
  number: Keys,
  caller: Phone,
  callback: CallerId,
) {
  if @may_tell_desk(desk, caller) {
    tell(edit @lines, edit tx, desk, :missed(number, caller, callback))
  }
}

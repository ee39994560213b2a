// Several phones act in a random order while the plan changes, and every line that they're sent is
// compared with a model, which keeps a plain list of calls.
const clinics = """
  emergency 99 b 2 b 3
  site a 1
    extensions 1 12
    rule 8X b X
  site b 2
    extensions 1 2 3 4
  """

type Edition =
  | first
  | more_rules
  | without_long
  | without_short
  | shorter_numbers
  | one_site
  | one_site_with_help
  | local_help
  | three_desks
  | shared_desks

fn Edition.source(self) -> Text {
  match self {
    :first => clinics
    :more_rules => clinics.replace("rule", "rule 2 b 1\nrule") + "\nrule 8X a X"
    :without_long => clinics.replace("1 12", "1")
    :without_short => clinics.replace("1 12", "12")
    :shorter_numbers => clinics.replace("99", "9").replace("rule", "rule 8 a 12\nrule")
    :one_site => "site b 2\nextensions 1 2 3 4"
    :one_site_with_help => "emergency 99 b 2\nemergency 81 b 1\nsite b 2\nextensions 1 2 3"
    :local_help => clinics.replace("1 12", "12\nemergency 81 b 1")
    :three_desks => clinics.replace("b 3", "b 4 b 3")
    :shared_desks => "emergency 81 b 1 b 3 a 12\n{clinics}"
  }
}

const phones: List<Phone> = [
  Phone { site: "a", extension: "1" },
  Phone { site: "a", extension: "12" },
  Phone { site: "b", extension: "1" },
  Phone { site: "b", extension: "2" },
  Phone { site: "b", extension: "3" },
  Phone { site: "b", extension: "4" },
]

type Who = Int where 0 <= it < phones.size

fn who_is(phone: Phone) -> Who { phones.find(phone) else panic("no such phone") }

const no_outputs: List<Text> = phones.map(_ => "")

table Number      | keys: Str {
  short           | "1"
  long            | "12"
  other_site      | "81"
  unfinished      | "8"
  emergency       | "99"
  emergency_start | "9"
  full            | "*1*12*"
}

table Button | key: u8 {
  one        | '1'
  two        | '2'
  nine       | '9'
  star       | '*'
}

table Pause | time: Duration {
  brief     | 3s
  short     | 4s
  middling  | 11s
  ring      | 15s
  slow      | 29s
  long      | 30s
}

type Action =
  | dial(Number)
  | press(Button)
  | finish
  | call_back
  | answer
  | say
  | hang_up
  | disconnect
  | reconnect
  | back_up
  | hold_back
  | catch_up
  | pause(Pause)
  | load(Edition)

// ## The model

data Call {
  caller: Who,
  callee: Who?,
  is_answered: Bool = false,
  emergency_number: Text? = none,  // It's none once the call has been answered.
  last_desk: Who? = none,
  time_ringing: Duration = 0s,
  ends_dialing: Bool = false,  // The caller has had no line since its last key.
  owes_reply: Bool = false,
  has_been_held: Bool = false,
}

data Dialing { keys: Text, time_left: Duration }

type Model {
  plan: Frozen<Plan> = Frozen.of(Plan.empty()),
  online: Set<Who> = Set(),
  dialing: Map<Who, Dialing> = Map(),
  calls: List<Call> = [],  // These are in the order that they were dialed.
  backed_up: Set<Who> = Set(),
  held_back: Set<Who> = Set(),  // These are backed up too.
  // The number that each phone showed last, and who had called.
  last_calls: Map<Who, (Text, Who)> = Map(),
  // What each phone should be sent next.
  outputs: List<Text> = no_outputs,
}

fn Model.send(edit self, who: Who, line: Str) { @outputs[who].add("{line}\n") }

// A phone that's backed up gets its lines once it has caught up.
fn Model.deliverable(self) -> List<Text> {
  List.filled_by(phones.size, who => if @backed_up.has(who) { "" } else { @outputs[who] })
}

fn Model.take_outputs(edit self) -> List<Text> {
  outputs = @deliverable()
  for who in 0..phones.size {
    if not @backed_up.has(who) { @outputs[who] = "" }
  }

  outputs
}

fn Model.find_call(self, who: Who) -> Size? {
  @calls.find_where(call => call.caller == who or call.callee == who)
}

fn Call.other_end(self, who: Who) -> Who? {
  if @caller == who { @callee } else { @caller }
}

fn Model.is_busy(self, who: Who) -> Bool { @dialing.has(who) or @find_call(who) is not none }

fn Model.run(edit self, who: Who, command: Command) {
  match command {
    :dial if @is_busy(who) => @send(who, "ERR not_idle")
    :dial => @wait_for_key(who, "", 30s, "DIALTONE")
    :key(_) | :finish if not @dialing.has(who) => @send(who, "ERR not_dialing")
    :key(key) => @press(who, "{@dialing[who].keys}{Char(key)}")
    :finish => @finish(who)
    :answer => @answer(who)
    :say(message) => @say(who, message)
    :hang_up => {
      @stop(who)
      @send(who, "OK")
    }
  }

  @settle()
}

fn Model.wait_for_key(edit self, who: Who, keys: Str, time_left: Duration, reply: Str) {
  @dialing[who] = Dialing { keys, time_left }
  @send(who, reply)
}

fn Model.press(edit self, who: Who, keys: Str) {
  match @plan.look_up(phones[who].site, keys) {
    :incomplete => @wait_for_key(who, keys, 30s, "MORE")
    :extendable(_) => @wait_for_key(who, keys, 4s, "WAITING")
    :unknown | :complete(_) => {
      @dialing[who].keys = keys
      @finish(who)
    }
  }
}

fn Model.finish(edit self, who: Who) {
  match @plan.look_up(phones[who].site, @dialing[who].keys) {
    :unknown | :incomplete if not @plan.has_phone(phones[who]) => @send(who, "FAILED removed")
    :unknown => @send(who, "FAILED unknown")
    :incomplete => @send(who, "FAILED incomplete")
    :extendable(phone) | :complete(phone) => { @ring(who, @dialing[who].keys, who_is(phone)) }
  }

  @dialing.swap_remove(who)
  @settle()
}

// The emergency numbers that a plan's lines give a site, even one that the plan doesn't have.
fn emergencies_at(current: Plan, site: Str) -> List<draft.Emergency> {
  site_lines = current.draft.sites.get(site) else return current.draft.emergencies
  (copy current.draft.emergencies) + site_lines.emergencies
}

// There are none unless the number is an emergency number for the caller.
fn Model.desks(self, caller: Who, number: Str) -> List<Who> {
  line =
    emergencies_at(@plan, phones[caller].site).first_where(it => it.number == number) else return []
  line.desks.map(desk => who_is(desk))
}

fn Model.is_free(self, who: Who) -> Bool {
  @online.has(who) and not @is_busy(who) and not @backed_up.has(who)
}

fn Model.ring(edit self, caller: Who, dialed: Str, callee: Who) {
  if not @desks(caller, dialed).is_empty() {
    return @calls.push(Call {
      caller,
      callee: none,
      emergency_number: dialed,
      ends_dialing: true,
      owes_reply: true,
    })
  }

  if not @plan.has_phone(phones[caller]) { return @send(caller, "FAILED removed") }
  if not @online.has(callee) { return @send(caller, "FAILED offline") }
  if not @is_free(callee) { return @send(caller, "FAILED busy") }

  @calls.push(Call { caller, callee })
  @send(caller, "RINGING {phones[callee]}")
  @show_call(caller, callee)
}

fn Model.show_call(edit self, caller: Who, callee: Who) {
  shown = @show_number(caller, callee) else "removed {phones[caller]}"
  @send(callee, "INCOMING {shown}")
}

// It's none if the caller has left the plan.
fn Model.show_number(edit self, caller: Who, callee: Who) -> Text? {
  if not @plan.has_phone(phones[caller]) { return none }
  keys = @plan.caller_number(phones[callee].site, phones[caller]) else panic("nothing to show")
  number = keys.utf8_lossy()
  @last_calls[callee] = (number, caller)
  number
}

fn Model.answer(edit self, who: Who) {
  at = @calls.find_where(call => call.callee == who and not call.is_answered)
    else return @send(who, "ERR not_ringing")
  @calls[at].is_answered = true
  @calls[at].emergency_number = none
  @send(who, "CONNECTED")
  @send(@calls[at].caller, "CONNECTED")
}

fn Model.say(edit self, who: Who, message: Str) {
  if @find_call(who) is some(at)
      and @calls[at].is_answered
      and @calls[at].other_end(who) is some(hearer) {
    if @backed_up.has(hearer) { return @send(who, "ERR backed_up") }
    @send(hearer, "HEARD {message}")
    @send(who, "OK")
  } else {
    @send(who, "ERR not_connected")
  }
}

fn Model.stop(edit self, who: Who) {
  @dialing.swap_remove(who)
  at = @find_call(who) else return
  if @calls[at].emergency_number is not none and @calls[at].caller != who {
    @calls[at].callee = none
    @calls[at].owes_reply = true
    return
  }

  call = @calls.remove(at)
  if call.other_end(who) is some(other) { @send(other, "ENDED") }
  var desks = @desks_for(call)
  if call.emergency_number is not none
      and call.callee is some(ringing)
      and @plan.has_phone(phones[ringing]) {
    desks.push_unique(ringing)
  }

  for desk in desks {
    if @backed_up.has(desk) { continue }
    callback = @show_number(who, desk) else "removed"
    @send(desk, "MISSED {call.description()} {callback}")
  }
}

fn Model.pause(edit self, time: Duration) {
  for edit call in @calls { call.time_ringing += time }
  @settle()
  for who in 0..phones.size {
    edit dialing = @dialing.get(who) else continue
    dialing.time_left -= time
    if dialing.time_left <= 0s and not @held_back.has(who) { @finish(who) }
  }
}

fn Model.take_commands_again(edit self, who: Who) {
  if not @held_back.swap_remove(who) { return }
  edit dialing = @dialing.get(who) else return
  is_number = @plan.look_up(phones[who].site, dialing.keys) is :extendable(_)
  dialing.time_left = max(dialing.time_left, if is_number { 4s } else { 30s })
}

// The phones that are dialing have their keys read again, in the given order.
fn Model.load(edit self, next: Frozen<Plan>, order: [Who]) {
  previous = replace(edit @plan, next)
  is_renumbering = not previous.numbers_broken_by(next).is_empty()
  if is_renumbering { @last_calls.clear() }
  for who in @online.keys() {
    if previous.has_phone(phones[who]) and not next.has_phone(phones[who]) { @send(who, "REMOVED") }
  }

  @settle()
  for who in order {
    keys = copy (@dialing.get(who) else continue).keys
    verdict = next.look_up(phones[who].site, keys)
    if verdict is :complete(_) {
      @finish(who)
    } else if verdict is :incomplete and previous.look_up(phones[who].site, keys) != verdict {
      @dialing[who].time_left = 30s
    }
  }
}

fn orders_of(items: [Who]) -> List<List<Who>> {
  if items.is_empty() { return [[]] }
  items.flat_map(last => orders_of(items.filter(it => it != last)).map(order => order + [last]))
}

// ## The model's queue

fn Call.is_waiting(self) -> Bool {
  @emergency_number is not none and (@callee is none or @time_ringing >= 15s)
}

// A call's connected desks, apart from its caller.
fn Model.desks_for(self, call: Call) -> List<Who> {
  number = call.emergency_number else return []
  @desks(call.caller, number).filter(desk => desk != call.caller and @online.has(desk))
}

fn Model.free_desk_for(self, call: Call) -> Who? {
  var desks = @desks(call.caller, try call.emergency_number)
  if call.last_desk is some(last) and desks.has(last) {
    while desks.last() != last { desks.push(desks.remove(0)) }
  }

  desks.first_where(desk => @is_free(desk))
}

fn Call.description(self) -> Text {
  "{@emergency_number else panic("it's an emergency call")} {phones[@caller]}"
}

fn Model.send_progress(edit self, call: Call, line: Str) {
  if call.ends_dialing or not @backed_up.has(call.caller) { @send(call.caller, line) }
}

// Looks at every call after every event, where the switch only looks at what has changed.
fn Model.settle(edit self) {
  while @calls.find_where(call => call.callee is none and @desks_for(call).is_empty()) is some(at) {
    @send(@calls.remove(at).caller, "FAILED offline")
  }

  while @calls.find_where(call => call.is_waiting() and @free_desk_for(call) is not none)
      is some(at) {
    call = copy @calls[at]
    desk = @free_desk_for(call) else panic("it has one")
    if call.callee is some(ringing) { @send(ringing, "ENDED") }
    @calls[at] = Call {
      caller: call.caller,
      callee: desk,
      emergency_number: call.emergency_number,
      last_desk: desk,
    }

    @send_progress(call, "RINGING {phones[desk]}")
    @send(desk, "EMERGENCY {call.description()}")
    @show_call(call.caller, desk)
  }

  for at, call in copy @calls {
    if call.owes_reply { @send_progress(call, "QUEUED") }
    if call.is_waiting() and not call.has_been_held {
      for desk in @desks_for(call) {
        if desk != call.callee and not @backed_up.has(desk) {
          @send(desk, "HOLDING {call.description()}")
        }
      }
    }

    @calls[at] = Call {
      ..call,
      ends_dialing: false,
      owes_reply: false,
      has_been_held: call.is_waiting(),
    }
  }
}

// ## The comparison

type Bench {
  board: Switchboard = Switchboard {},
  tx: Tx = Tx.for_test(),
  now: MonotonicTime,
  model: Model = Model {},
}

fn Bench.take_outputs(edit self) -> List<Text> {
  var outputs: List<Text> = no_outputs
  for who in @model.online {
    if @model.backed_up.has(who) { continue }
    has_output = @board.has_output(phones[who])
    outputs[who] = @board.take_output(edit @tx, phones[who], @now)
    expect has_output == not outputs[who].is_empty()
  }

  outputs
}

// Returns what each phone was sent.
fn Bench.compare(edit self) -> List<Text> {
  outputs = @take_outputs()
  expect outputs == @model.take_outputs()
  for who in @model.online {
    expect @board.deadline(phones[who]) == @model.dialing.get(who).map(it => @now + it.time_left)
  }

  outputs
}

fn Bench.run(edit self, who: Who, command: Command) -> Text {
  if not @model.online.has(who) { return "" }
  @board.run(edit @tx, phones[who], command, @now)
  @model.run(who, command)
  @compare()[who]
}

fn Bench.pause(edit self, time: Duration) -> List<Text> {
  is_due = @board.next_desk_check(@now) <= @now + time
  @now += time
  if is_due { @board.check_desks(edit @tx, @now) }
  for who in @model.online.keys().sorted() { @board.check_deadline(edit @tx, phones[who], @now) }
  @model.pause(time)
  @compare()
}

fn Bench.disconnect(edit self, who: Who) {
  if not @model.online.swap_remove(who) { return }
  @board.leave(edit @tx, phones[who], @now)
  @model.stop(who)
  @model.backed_up.swap_remove(who)
  @model.held_back.swap_remove(who)
  @model.outputs[who] = ""
  @model.settle()
  _ = @compare()
}

// The phone stops reading, and gets 16 KiB of refusals.
fn Bench.back_up(edit self, who: Who) {
  if not @model.online.has(who) or not @model.backed_up.add(who) { return }
  for _ in 0..1_024 { @board.refuse(edit @tx, phones[who], :bad_command) }
  @model.outputs[who] = "ERR bad_command\n".repeat(1_024)
}

// It gets another 4 KiB of them.
fn Bench.hold_back(edit self, who: Who) {
  @back_up(who)
  if not @model.online.has(who) or not @model.held_back.add(who) { return }
  for _ in 0..256 { @board.refuse(edit @tx, phones[who], :bad_command) }
  @model.outputs[who].add("ERR bad_command\n".repeat(256))
}

fn Bench.catch_up(edit self, who: Who) {
  if not @model.backed_up.swap_remove(who) { return }
  expect @board.take_output(edit @tx, phones[who], @now) == replace(edit @model.outputs[who], "")
  @model.take_commands_again(who)
  @model.settle()
  _ = @compare()
}

fn Bench.reconnect(edit self, who: Who) {
  @disconnect(who)
  if @model.plan.has_phone(phones[who]) {
    _ = @board.register(edit @tx, phones[who], @now)
    @model.online.add(who)
    @model.settle()
    _ = @compare()
  } else {
    expect @board.register(edit @tx, phones[who], @now) fails :no_such_phone
  }
}

// If a plan completes several phones' numbers at once, they may be put through in any order.
fn Bench.load(edit self, edition: Edition) {
  next = Frozen.of(plan.parse(edition.source()))
  @board.install(edit @tx, next, @board.revision + 1, @now)
  outputs = @take_outputs()
  outcomes = orders_of(@model.dialing.keys()).map(order => {
    var model = copy @model
    model.load(next, order)
    model
  })

  @model = outcomes.first_where(model => model.deliverable() == outputs) else outcomes[0]
  expect outputs == @model.take_outputs()
}

// Dials the number that was last shown, as slowly as is allowed, whatever the plan says of it.
fn Bench.call_back(edit self, who: Who) {
  (number, caller) = copy @model.last_calls.get(who) else return

  // A call that's waiting for either end would get it first.
  for call in copy @model.calls {
    if call.emergency_number is not none { _ = @run(call.caller, :hang_up) }
  }

  for end in [who, caller] {
    if not @model.online.has(end) { @reconnect(end) }
    @catch_up(end)
    _ = @run(end, :hang_up)
  }

  // A phone that's still dialing could take either end meanwhile.
  for other in @model.dialing.keys() { _ = @run(other, :hang_up) }

  var reply = @run(who, :dial)
  for key in number.bytes {
    expect @pause(29s)[who] == ""
    reply = @run(who, :key(key))
  }

  if reply == "WAITING\n" { reply = @pause(4s)[who] }
  expect reply == "RINGING {phones[caller]}\n"
}

fn Bench.act(edit self, who: Who, action: Action) {
  match action {
    :dial(number) => {
      _ = @run(who, :dial)
      for key in number.keys.bytes { _ = @run(who, :key(key)) }
    }
    :press(button) => _ = @run(who, :key(button.key))
    :finish => _ = @run(who, :finish)
    :call_back => @call_back(who)
    :answer => _ = @run(who, :answer)
    :say => _ = @run(who, :say("from {who}"))
    :hang_up => _ = @run(who, :hang_up)
    :disconnect => @disconnect(who)
    :reconnect => @reconnect(who)
    :back_up => @back_up(who)
    :hold_back => @hold_back(who)
    :catch_up => @catch_up(who)
    :pause(pause) => _ = @pause(pause.time)
    :load(edition) => @load(edition)
  }
}

fn Bench.start() -> Bench {
  var bench = Bench { now: Clock.monotonic() }
  bench.load(:first)
  for who in 0..phones.size { bench.reconnect(who) }
  bench
}

fn play(steps: [(Who, Action)]) {
  var bench = Bench.start()
  for (who, action) in steps { bench.act(who, action) }
}

test "a phone is in one call at most, hears only that call, and can call back" (
  steps: List<(Who, Action)>,
) {
  set_time_limit(120s)

  // Also begin in the states that random steps are slow to reach.
  openings: List<List<(Who, Action)>> = [
    [],
    [(1, :dial(:emergency)), (3, :answer)],
    [(2, :dial(:full)), (0, :dial(:short))],
    [(0, :dial(:emergency_start)), (1, :dial(:short)), (2, :dial(:emergency_start))],
    [(0, :load(:one_site_with_help)), (0, :dial(:emergency)), (1, :dial(:unfinished))],
  ]
  for opening in openings { play(opening + steps) }
}

// Most of these steps start, end or move an emergency call.
const emergency_actions: List<Action> = [
  :dial(:emergency),
  :dial(:emergency),
  :dial(:other_site),
  :dial(:unfinished),
  :finish,
  :answer,
  :hang_up,
  :hang_up,
  :hang_up,
  :disconnect,
  :reconnect,
  :back_up,
  :catch_up,
  :pause(:short),
  :pause(:middling),
  :pause(:ring),
]

type EmergencyStep = Int where 0 <= it <= emergency_actions.size

test "desks go to the emergency calls that wait for them, in order" (
  steps: List<(Who, EmergencyStep, Edition)>,
) {
  set_time_limit(120s)
  for first in [Edition.first, :three_desks, :shared_desks] {
    var bench = Bench.start()
    bench.load(first)
    for who in 0..3 { bench.act(who, :dial(:emergency)) }
    for (who, step, edition) in steps {
      bench.act(who, emergency_actions.get(step) else :load(edition))
    }
  }
}

test "whatever plan comes while a desk rings, that desk is told if the caller gives up" {
  set_time_limit(120s)
  for edition in Edition.all {
    for is_backed_up in [false, true] {
      var bench = Bench.start()
      bench.load(:three_desks)
      bench.act(0, :dial(:emergency))
      _ = bench.run(3, :hang_up)
      if is_backed_up { bench.back_up(5) }
      bench.load(edition)
      bench.board.run(edit bench.tx, phones[0], :hang_up, bench.now)

      output = bench.board.take_output(edit bench.tx, phones[5], bench.now)
      is_told = not is_backed_up and bench.board.plan.has_phone(phones[5])
      expect output.count("MISSED 99 a/1 ") == if is_told { 1 } else { 0 }
    }
  }
}

test "a desk that a call moves on from isn't free if it's backed up" {
  play([
    (4, :dial(:unfinished)),
    (0, :dial(:emergency)),
    (1, :dial(:emergency)),
    (3, :back_up),
    (0, :pause(:ring)),
    (4, :hang_up),
    (3, :catch_up),
  ])
}

test "a phone's time for a key starts again once it's no longer held back, and then runs out" {
  (number, time, reply) =
    each([(Number.short, 4s, "FAILED busy\n"), (Number.unfinished, 30s, "FAILED incomplete\n")])
  var bench = Bench.start()
  bench.act(0, :dial(number))
  _ = bench.pause(3s)
  bench.hold_back(0)
  _ = bench.pause(each(0s, 1h))
  bench.catch_up(0)
  expect bench.pause(time - 1ms)[0] == "" and bench.pause(1ms)[0] == reply
}

test "a caller that's backed up is told how its dialing ends and how its call does, and no more" {
  var bench = Bench.start()
  is_queued = each(false, true)
  if is_queued {
    for desk in [3, 4] { _ = bench.run(desk, :dial) }
  }

  bench.back_up(0)
  if each(false, true) {
    bench.act(0, :dial(:emergency))
  } else {
    bench.act(0, :dial(:emergency_start))
    bench.load(:shorter_numbers)
  }

  // The call is declined, rings for too long, and is queued while its last desk is backed up.
  for desk in [3, 4, 3] { _ = bench.run(desk, :hang_up) }
  _ = bench.pause(15s)
  bench.back_up(4)
  bench.disconnect(3)
  _ = bench.run(4, :hang_up)
  is_answered = each(false, true)
  if is_answered {
    bench.reconnect(3)
    _ = bench.run(3, :answer)
  } else {
    bench.disconnect(4)
  }

  first = if is_queued { "QUEUED" } else { "RINGING b/2" }
  last = if is_answered { "CONNECTED" } else { "FAILED offline" }
  output = bench.board.take_output(edit bench.tx, phones[0], bench.now)
  expect output.ends_with("MORE\n{first}\n{last}\n") and not bench.board.has_output(phones[0])
}

test "a caller that catches up is told of its call's later moves, but not of those that it missed" {
  var bench = Bench.start()
  _ = bench.run(4, :dial)
  bench.act(0, :dial(:emergency))
  bench.back_up(0)
  bench.disconnect(3)
  bench.catch_up(0)
  expect bench.pause(15s)[0] == ""

  bench.board.run(edit bench.tx, phones[4], :hang_up, bench.now)
  expect bench.board.take_output(edit bench.tx, phones[0], bench.now) == "RINGING b/3\n"
}

// This doesn't ask the model what a phone should get.
test "however often desks decline, what's waiting for each phone stays bounded" {
  var bench = Bench.start()
  for caller in [0, 1, 2] { bench.act(caller, :dial(:emergency)) }

  // Only the desks that decline go on reading, and the other desk is told of every wait.
  readers: List<Who> = each([[3], [3, 4]])
  for _ in 0..3_000 {
    for desk in readers {
      bench.board.run(edit bench.tx, phones[desk], :hang_up, bench.now)
      expect bench.board.take_output(edit bench.tx, phones[desk], bench.now).contains("EMERGENCY")
    }

    bench.now += 15s
    bench.board.check_desks(edit bench.tx, bench.now)
  }

  sizes = phones.map(phone => bench.board.take_output(edit bench.tx, phone, bench.now).size)
  expect sizes[0] >= 16 << 10 and sizes.all(size => size < (16 << 10) + 50)
}

test "each change of plan is followed by each way to go on dialing" {
  set_time_limit(120s)
  endings: List<Action> = [:finish, :press(:two), :press(:nine), :pause(:short), :pause(:slow)]
  for number in Number.all {
    for edition in Edition.all {
      for ending in endings {
        play([(0, :dial(number)), (0, :pause(:brief)), (0, :load(edition)), (0, ending)])
      }
    }
  }
}

// Dials as slowly as is allowed, with `last` loaded before the key at `change_at`. It asks neither
// the model nor the plan what the keys mean.
fn Bench.call_for_help(
  edit self,
  who: Who,
  number: Str,
  desk: Phone,
  last: Edition,
  change_at: Int,
) {
  var replies = @run(who, :dial)
  for at, key in number.bytes {
    if at == change_at { @load(last) }
    expect @pause(29s)[who] == ""
    replies.add(@run(who, :key(key)))
  }

  expect replies == "DIALTONE\n{"MORE\n".repeat(number.size - 1)}RINGING {desk}\n"
}

test "whatever plans have come and gone, every connected phone can dial its emergency numbers" {
  set_time_limit(120s)
  (earlier, last) = (each(Edition.all), each(Edition.all))
  for who in 0..phones.size {
    site = phones[who].site
    earlier_numbers = emergencies_at(plan.parse(earlier.source()), site).map(it => it.number)
    for emergency in emergencies_at(plan.parse(last.source()), site) {
      desk = emergency.desks.first_where(it => it != phones[who]) else continue

      // Keys can only come before the last plan if they led somewhere then.
      chances = if earlier_numbers.has(emergency.number) { emergency.number.size } else { 1 }
      for change_at in 0..chances {
        var bench = Bench.start()
        bench.load(earlier)
        bench.call_for_help(who, emergency.number, desk, last, change_at)
      }
    }
  }
}

test "what the proofs about whole calls suppose can happen" {
  var bench = Bench.start()
  pauses =
    [29s, 58s].map(time => Interval { end: bench.now + time, commands: [(phones[2], :dial)] })
  emergency = copy bench.board.plan.draft.emergencies[0]
  _ = emergency_is_put_through(
    edit bench.board,
    edit bench.tx,
    phones[1],
    emergency,
    pauses,
    bench.now,
  )
  expect bench.board.take_output(edit bench.tx, phones[1], bench.now)
    == "DIALTONE\nMORE\nRINGING b/2\n"

  bench.board.run(edit bench.tx, phones[1], :hang_up, bench.now)
  _ = number_is_put_through(
    edit bench.board,
    edit bench.tx,
    phones[1],
    phones[0],
    ['1'],
    pauses[..1],
    bench.now,
    0s,
  )
  expect bench.board.take_output(edit bench.tx, phones[1], bench.now)
    == "OK\nDIALTONE\nWAITING\nRINGING a/1\n"
}

test "a plan that was accepted earlier doesn't replace a later one" {
  var board = Switchboard {}, tx = Tx.for_test()
  board.install(edit tx, Frozen.of(plan.parse(clinics)), 2, Clock.monotonic())
  board.install(edit tx, Frozen.of(Plan.empty()), 1, Clock.monotonic())
  expect board.revision == 2 and board.plan.has_phone(phones[0])
}

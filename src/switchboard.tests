// Several phones act in a random order. What they expect comes only from the lines that they've
// been sent, as it would for a real phone.
const clinics = """
  emergency 99 b 2
  site a 1
    extensions 1 12
    rule 8X b X
  site b 2
    extensions 1 2
  """

const phones: List<Phone> = [
  Phone { site: "a", extension: "1" },
  Phone { site: "a", extension: "12" },
  Phone { site: "b", extension: "1" },
  Phone { site: "b", extension: "2" },
]

type Who = Int where 0 <= it < 4

table Number | keys: Str {
  short      | "1"
  long       | "12"
  other_site | "81"
  unfinished | "8"
  emergency  | "99"
}

type Action = dial(Number) | call_back | answer | say | hang_up | reconnect | pause

// What one phone knows.
data Handset {
  other_end: Who? = none,
  is_connected: Bool = false,
  last_call: (Text, Who)? = none,  // The number that was shown, and who had called.
}

type Bench {
  board: Switchboard = Switchboard {},
  tx: Tx = Tx.for_test(),
  handsets: List<Handset> = List.filled(4, Handset {}),
}

fn Bench.output(edit self, who: Who) -> Text { @board.take_output(phones[who]).trim_end() }

fn Bench.run(edit self, who: Who, command: Command) -> Text {
  @board.run(edit @tx, phones[who], command, Clock.monotonic())
  reply = @output(who)
  if reply.starts_with("RINGING") { @expect_ring(who, reply) }
  reply
}

fn Bench.expect_ring(edit self, caller: Who, reply: Str) {
  callee = phones.find_where(phone => reply == "RINGING {phone}") else panic("no such phone")
  expect callee != caller
  expect @handsets[caller].other_end is none and @handsets[callee].other_end is none

  notice = @output(callee)
  number = notice.strip_prefix("INCOMING ") else panic("the phone didn't ring")
  @handsets[caller].other_end = callee
  @handsets[callee] = Handset { other_end: caller, last_call: (number, caller) }
}

fn Bench.expect_end(edit self, who: Who) {
  other = @handsets[who].other_end else return
  expect @output(other) == "ENDED"
  for end in [who, other] {
    @handsets[end] = Handset { last_call: @handsets[end].last_call }
  }
}

fn Bench.hang_up(edit self, who: Who) {
  expect @run(who, :hang_up) == "OK"
  @expect_end(who)
}

fn Bench.pause(edit self, who: Who, time: Duration) -> Text {
  @board.check_deadline(edit @tx, phones[who], Clock.monotonic() + time)
  reply = @output(who)
  if reply.starts_with("RINGING") { @expect_ring(who, reply) }
  reply
}

// Dials the number that was last shown, as slowly as is allowed.
fn Bench.call_back(edit self, who: Who) {
  (number, caller) = copy @handsets[who].last_call else return
  @hang_up(who)
  @hang_up(caller)
  var reply = @run(who, :dial)
  for key in number.bytes {
    expect @pause(who, 29s) == ""
    reply = @run(who, :key(key))
  }

  if reply == "WAITING" { reply = @pause(who, 4s) }
  expect reply == "RINGING {phones[caller]}"
}

fn Bench.act(edit self, who: Who, action: Action) {
  handset = copy @handsets[who]
  match action {
    :dial(number) => {
      _ = @run(who, :dial)
      for key in number.keys.bytes { _ = @run(who, :key(key)) }
    }
    :call_back => @call_back(who)
    :answer => if @run(who, :answer) == "CONNECTED" {
      other = handset.other_end else panic("it wasn't in a call")
      expect @output(other) == "CONNECTED"
      for end in [who, other] { @handsets[end].is_connected = true }
    }
    :say => {
      reply = @run(who, :say("from {who}"))
      expect reply == if handset.is_connected { "OK" } else { "ERR not_connected" }
      if handset.is_connected and handset.other_end is some(other) {
        expect @output(other) == "HEARD from {who}"
      }
    }
    :hang_up => @hang_up(who)
    :reconnect => {
      @board.leave(edit @tx, phones[who])
      @expect_end(who)
      @board.register(phones[who])
    }
    :pause => _ = @pause(who, 30s)
  }
}

test "a phone is in one call at most, hears only that call, and can call back" (
  steps: List<(Who, Action)>,
) {
  var bench = Bench {}
  bench.board.install(edit bench.tx, Frozen.of(plan.parse(clinics)), 1, Clock.monotonic())
  for phone in phones { bench.board.register(phone) }

  // Begin in a conversation, which random steps are slow to reach.
  opening: List<(Who, Action)> = [(1, :dial(:emergency)), (3, :answer)]
  for (who, action) in opening + steps {
    bench.act(who, action)
    expect not phones.any(phone => bench.board.has_output(phone))
  }
}

test "a plan that was accepted earlier doesn't replace a later one" {
  var board = Switchboard {}, tx = Tx.for_test()
  board.install(edit tx, Frozen.of(plan.parse(clinics)), 2, Clock.monotonic())
  board.install(edit tx, Frozen.of(Plan.empty()), 1, Clock.monotonic())
  expect board.revision == 2 and board.plan.has_phone(phones[0])
}

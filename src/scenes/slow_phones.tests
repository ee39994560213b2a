// Phones that are backed up, or whose commands are held back.
import server/scenarios { close, wait, write_bytes, write_bytes_until }
import /src/main { with_all_phones, with_plan }
import ./helpers/admin { sign_in }
import ./helpers/phones {
  connect_call, connect_emergency_call, dial, flood, heard, key_lines, receive, register,
  say_repeatedly, send,
}
import ./helpers/plans { clinics, example_plan, two_desks }
import ./helpers/slow_phone { Seconds, SlowPhone, back_up, find_brink, missed_999 }

with scenarios

// ## Floods

test "a phone that stops reading is neither flooded nor disconnected" {
  with_plan(clinics, () => {
    register(["north/201", "south/100"])
    connect_emergency_call("north/201", "999", "south/100")
    accepted = flood("north/201")

    expect send("north/201", "HANGUP") == "OK"
    expect dial("north/201", "8100") == "FAILED busy"

    // It isn't told that an emergency call is holding, and is rung once it has caught up.
    expect dial("north/201", "999") == "QUEUED"
    expect receive("south/100") == "{heard(accepted)}ENDED\nEMERGENCY 999 north/201\nINCOMING 7201"
    expect receive("north/201") == "RINGING south/100"
  })
}

// A phone's system reports its reading in steps of up to hundreds of KB, so one that reads slowly
// looks just like this for minutes at a time.
test "a flood can't knock a slow phone off the switch" {
  with_plan(clinics, () => {
    register(["north/201", "south/100"])
    connect_emergency_call("north/201", "999", "south/100")
    accepted = flood("north/201")
    wait(1h, jumps: 10)
    expect receive("north/201") == ""
    expect receive("south/100").lines().size == accepted
  })
}

type Count = Int where 1 <= it <= 200
type Turn = caller_says(Count) | pause(Seconds) | desk_says | desk_reads | new_plan
type Turns = List<Turn> where it.size <= 4

test "however far behind a phone is, it's heard at once, keeps its call and misses nothing" (
  first: Turns,
  later: Turns,
) {
  set_time_limit(120s)
  turns = first + [:caller_says(200)] + later  // That's more than a connection holds.
  with_plan(clinics, () => {
    register(["north/201", "south/100"])
    connect_emergency_call("north/201", "999", "south/100")
    var owed = "", got = List<u8>()
    for at, turn in turns {
      match turn {
        :caller_says(count) => {
          message = "{at}".pad_end(1_000, 'x')
          accepted = say_repeatedly("north/201", message, count)
          owed.add("HEARD {message}\n".repeat(accepted))
        }
        :pause(seconds) => wait(Duration.from_seconds(seconds), jumps: 2)
        :desk_says => {
          got.extend(write_bytes_until("south/100", "SAY {at}\n", 0s, _ => true).bytes())
          expect receive("north/201") == "HEARD {at}"
          owed.add("OK\n")
        }
        :desk_reads => got.extend(write_bytes("south/100", "", 100ms).bytes())
        :new_plan => {
          sign_in("admin{at}")
          expect send("admin{at}", "LOAD\n{clinics}\nEND").starts_with("LOADED ")
        }
      }
    }

    expect send("north/201", "HANGUP") == "OK"
    got.extend(write_bytes("south/100", "", 100ms).bytes())
    expect got == "{owed}ENDED\n"
  })
}

// ## Emergency calls

test "a call moves on after fifteen seconds even if its caller has stopped reading" {
  with_all_phones(two_desks, () => {
    request = "DIAL\nKEY 9\nKEY 9\nKEY 9\n" + "?\n".repeat(8_000)
    _ = write_bytes_until("general/201", request, 0s, _ => true)
    wait(16s)
    expect receive("riverside/20") == "EMERGENCY 999 general/201\nINCOMING 401"
  })
}

// Has general/100 decline riverside/201's call, and checks that it's rung again each time.
fn decline(count: Size) {
  expected = "OK\nEMERGENCY 999 riverside/201\nINCOMING 71201\n".repeat(100)
  for _ in 0..count / 100 {
    expect write_bytes("general/100", "HANGUP\n".repeat(100), 100ms).bytes() == expected
  }
}

// Returns what was waiting for a caller that read nothing while its call was declined and answered.
fn lines_after_declines(count: Size) -> Text {
  expect dial("riverside/201", "999") == "RINGING general/100"
  expect receive("general/100") == "EMERGENCY 999 riverside/201\nINCOMING 71201"
  decline(count)
  expect send("general/100", "ANSWER") == "CONNECTED"
  lines = receive("riverside/201")
  expect send("riverside/201", "HANGUP") == "OK" and receive("general/100") == "ENDED"
  lines
}

test "once a caller is backed up, declines add nothing to what's waiting for it" {
  set_time_limit(120s)
  with_all_phones(example_plan, () => {
    lines = lines_after_declines(6_000)
    kept = lines.count("RINGING")
    expect 16 << 10 <= lines.size and kept < 6_000
    expect lines == "RINGING general/100\n".repeat(kept) + "CONNECTED"
    expect lines_after_declines(7_000) == lines
  })
}

test "a desk that's backed up isn't rung as it disconnects" {
  with_plan(clinics, () => {
    register(["north/201", "south/100"])
    connect_emergency_call("north/201", "999", "south/100")
    _ = flood("north/201")
    expect send("north/201", "HANGUP") == "OK"
    expect dial("north/201", "999") == "QUEUED"
    close("south/100")
    expect receive("north/201") == "FAILED offline"
  })
}

// ## Keys that are held back

// At riverside, extension 202 is hidden behind 20 after a pause.
const hidden_extension = example_plan.replace("20 201 9991", "20 201 202 9991")

test "keys that are held back for longer than their time still ring the phone that they name" {
  (keys, delay, replies, to_desk, to_202) = each([
    ("999", 33s, "MORE\nRINGING general/100", "EMERGENCY 999 riverside/201\nINCOMING 71201", ""),
    ("202", 6s, "WAITING\nRINGING riverside/202", "", "INCOMING *11*201*"),
  ])
  with_plan(hidden_extension, () => {
    register(["general/100", "general/201", "riverside/20", "riverside/202"])
    count = find_brink() - 8
    (slow, _) = back_up()
    expect slow.chatter(count) == count
    slow.write("HANGUP\nDIAL\n{key_lines(keys)}")
    wait(delay)
    expect slow.read_all().last_bytes(200).cut_text("DIALTONE\n").1 == "MORE\n{replies}\n"
    expect receive("general/100") == to_desk and receive("riverside/202") == to_202
    expect receive("riverside/20") == ""
  })
}

table Dialed | keys: Str {
  emergency  | "999"
  hidden     | "202"
  extendable | "20"
  finished   | "20#"
  full       | "*10*100*"
  abandoned  | "8"
}

// How many bad lines follow each key. With many, the later keys are still in the socket.
table Noise | count: Size {
  quiet     | 0
  little    | 1
  much      | 1_500
}

type Margin = Int where 0 <= it <= 24
type Offset = Int where 0 <= it <= 40

// Has the phone dial, and start to read after `delay`. Returns what each phone got for that.
fn SlowPhone.outcome_of(self, lines: Str, cut: Size, delay: Duration) -> List<Text> {
  @write("HANGUP\n{lines[..cut]}")
  @write(lines[cut..])
  wait(delay, jumps: 2)
  var got = @read_all()
  wait(31s)
  @write("HANGUP\n")
  got.add(@read_all())
  replies = Text(got.cut_text("DIALTONE\n").1 else panic("it got no dial tone"))
  [replies] + ["general/100", "riverside/20", "riverside/202"].map(phone => receive(phone))
}

test "keys that are sent without a pause do the same, however far behind their phone is" (
  dialed: Dialed,
  noise: Noise,
  margin: Margin,
  offset: Offset,
  delay: Seconds,
) {
  set_time_limit(120s)
  lines = "DIAL\n" + key_lines(dialed.keys).replace("\n", "\n" + "?\n".repeat(noise.count))
  cut = min(offset, lines.size)
  with_plan(hidden_extension, () => {
    register(["general/100", "general/201", "riverside/20", "riverside/202"])
    count = find_brink() - margin
    (slow, _) = back_up()
    expect slow.chatter(count) == count
    when_behind = slow.outcome_of(lines, cut, Duration.from_seconds(delay))
    expect when_behind == slow.outcome_of(lines, cut, 0s)
  })
}

// ## Phones that stop sending

test "a backed-up phone that dials 999 and stops sending is missed at once, and can be called back" {
  with_plan(example_plan, () => {
    register(["general/100", "general/201"])
    (slow, unread) = back_up()
    slow.write("HANGUP\nDIAL\n{key_lines("999")}")
    slow.stop_sending()
    expect receive("general/100") == missed_999
    expect send("general/100", "ANSWER") == "ERR not_ringing"
    register(["riverside/201"])

    expect slow.read_all() == "{heard(unread)}OK\nDIALTONE\nMORE\nMORE\nRINGING general/100\n"
    expect slow.is_closed()
    expect dial("general/100", "71201") == "RINGING riverside/201"
    expect receive("riverside/201") == "INCOMING 8100"
  })
}

test "a backed-up phone that stops sending and never reads is gone at once, and for good" {
  with_plan(example_plan, () => {
    register(["general/201"])
    (slow, _) = back_up()
    slow.stop_sending()
    expect receive("general/201") == "ENDED"
    expect send("general/201", "SAY hello") == "ERR not_connected"

    register(["riverside/201"])
    connect_call("general/201", "71201", "riverside/201")
    wait(70s)
    expect send("general/201", "SAY one") == "OK"
    expect send("riverside/201", "SAY two") == "HEARD one\nOK"
    expect receive("general/201") == "HEARD two"
  })
}

test "a phone that stops sending while its commands are held back stays until it has read" {
  with_plan(example_plan, () => {
    register(["general/100", "general/201"])
    (slow, _) = back_up()
    expect slow.chatter(2_000) < 2_000
    slow.write("HANGUP\nDIAL\n{key_lines("999")}")
    slow.stop_sending()
    wait(5s)
    expect receive("general/100") == "" and receive("general/201") == ""
    expect send("newcomer", "REGISTER riverside 201") == "ERR taken"

    expect slow.read_all().ends_with("\nDIALTONE\nMORE\nMORE\nRINGING general/100\n")
    expect slow.is_closed()
    expect receive("general/201").ends_with("\nENDED") and receive("general/100") == missed_999
    register(["riverside/201"])
  })
}

type Parting = talking | dialing | calling | calling_for_help

// Returns what the phone sends, what it gets for that, and what the desk has once it has left.
fn Parting.script(self) -> (Text, Text, Text) {
  dial = "HANGUP\nDIAL\n"
  match self {
    :talking => ("", "", "")
    :dialing => (dial + key_lines("99"), "OK\nDIALTONE\nMORE\nMORE\n", "")
    :calling => (
      dial + key_lines("8100"),
      "OK\nDIALTONE\nMORE\nMORE\nMORE\nRINGING general/100\n",
      "INCOMING 71201\nENDED",
    )
    :calling_for_help =>
      (dial + key_lines("999"), "OK\nDIALTONE\nMORE\nMORE\nRINGING general/100\n", missed_999)
  }
}

// With a small margin, the last line that's run leaves the phone's commands held back.
test "once its commands have run, a phone that stops sending is gone, however far behind it is" (
  parting: Parting,
  margin: Margin,
  ends_in_a_line: Bool,
) {
  set_time_limit(120s)
  (commands, replies, to_desk) = parting.script()
  with_plan(example_plan, () => {
    register(["general/100", "general/201"])
    count = find_brink() - replies.size.ceil_div("OK\n".size) - 1 - margin
    (slow, unread) = back_up()
    expect slow.chatter(count) == count
    slow.write("{commands}?\n{if ends_in_a_line { "ANSW" } else { "" }}")
    slow.stop_sending()
    expect receive("general/201") == "ENDED" and receive("general/100") == to_desk
    register(["riverside/201"])

    expect slow.read_all() == "{heard(unread)}{"OK\n".repeat(count)}{replies}ERR bad_command\n"
    expect slow.is_closed()
    connect_call("general/201", "71201", "riverside/201")
  })
}

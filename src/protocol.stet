// The lines that a phone sends and receives.
import ./directory { Keys }
import ./names { Phone }

pub type Command =
  | dial
  | key(u8)
  | finish  // The # key, which says that the number has no more digits.
  | answer
  | say(Text)
  | hang_up

// Why a command was refused. A refused command changes nothing.
pub type Refusal =
  | no_such_phone
  | taken
  | bad_command
  | too_long
  | not_idle
  | not_dialing
  | not_ringing
  | not_connected
  | backed_up

// Why dialing didn't ring a phone.
pub type Failure = unknown | incomplete | offline | busy | removed

// How a phone that rings is told who's calling.
pub type CallerId =
  | number(Keys)
  | removed(Phone)  // The caller has left the plan, so no number reaches it.

pub type Notice =
  | ok
  | refused(Refusal)
  | dial_tone
  | more     // The keys so far aren't a number yet.
  | waiting  // They're a number, which will be called unless another key comes.
  | failed(Failure)
  | queued
  | ringing(Phone)
  | emergency(number: Keys, caller: Phone)
  | incoming(CallerId)
  | holding(number: Keys, caller: Phone)
  | missed(number: Keys, caller: Phone, callback: CallerId)
  | connected
  | heard(Text)
  | ended
  | removed  // The phone is no longer in the plan.

pub fn parse_register(line: [u8]) -> Phone? {
  ["REGISTER", site, extension] = (try line.utf8()).words().list() else return none
  names.parse_phone(site, extension)
}

pub fn parse_command(line: [u8]) -> Command? {
  // A message is passed on as it was sent, and can't end the line that carries it.
  claim if result is some(:say(message)) {
    line == "SAY " + message and every char in message.chars { char is not '\n' | '\r' }
  }

  text = try line.utf8()
  if text.strip_prefix("SAY ") is some(message) {
    // With a control character, such as CR, a message could pass for a line from the switch.
    return if message.chars.any(char => char.is_unsafe_to_print()) { none } else { :say(message) }
  }

  match text.words().list() {
    ["DIAL"] => :dial
    ["KEY", "#"] => :finish
    ["KEY", key] if key.size == 1 and key[0] is '0'..='9' | '*' => :key(key[0])
    ["ANSWER"] => :answer
    ["HANGUP"] => :hang_up
    else => none
  }
}

expect parse_command("KEY 7") == :key('7') and parse_command("KEY *") == :key('*')
expect "0123456789*".bytes.all(key => parse_command("KEY {Char(key)}") == :key(key))
expect parse_command(each("", "KEY", "KEY 12", "KEY a", "DIAL 201", "dial")) is none
expect parse_command("SAY  café #1 ") == :say(" café #1 ")
expect parse_command(each("SAY", "SAY a\rENDED", "SAY a\u{2028}ENDED")) is none

pub fn Notice.line(self) -> Text {
  claim if self is :heard(message) { result == "HEARD " + message }
  claim if self is :incoming(:number(number)) and names.can_be_dialed(number) {
    result == "INCOMING ".bytes + number
  }

  claim if self is :incoming(:removed(phone)) {
    result == "INCOMING removed {phone.site}/{phone.extension}"
  }

  claim if self is :ended | :failed(:offline) { result.size <= "FAILED offline".size }

  match self {
    :ok => "OK"
    :refused(refusal) => "ERR {refusal.name}"
    :dial_tone => "DIALTONE"
    :more => "MORE"
    :waiting => "WAITING"
    :failed(failure) => "FAILED {failure.name}"
    :queued => "QUEUED"
    :ringing(phone) => "RINGING {phone}"
    :emergency(number, caller) => "EMERGENCY {number.utf8_lossy()} {caller}"
    :incoming(:number(number)) => "INCOMING {number.utf8_lossy()}"
    :incoming(:removed(phone)) => "INCOMING removed {phone}"
    :holding(number, caller) => "HOLDING {number.utf8_lossy()} {caller}"
    :missed(number, caller, :number(callback)) =>
      "MISSED {number.utf8_lossy()} {caller} {callback.utf8_lossy()}"
    :missed(number, caller, :removed(_)) => "MISSED {number.utf8_lossy()} {caller} removed"
    :connected => "CONNECTED"
    :heard(message) => "HEARD {message}"
    :ended => "ENDED"
    :removed => "REMOVED"
  }
}

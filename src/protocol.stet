// The lines that a phone sends and receives.
import ./directory { Keys }
import ./names { Phone }

pub type Command =
  | dial
  | key(u8)
  | finish  // The # key, which says that the number has no more digits.
  | hang_up

// Why a command was refused. A refused command changes nothing.
pub type Refusal = no_such_phone | taken | bad_command | too_long | not_idle | not_dialing

// Why dialing didn't ring a phone.
pub type Failure = unknown | incomplete | offline | busy | removed

pub type Notice =
  | ok
  | refused(Refusal)
  | dial_tone
  | more     // The keys so far aren't a number yet.
  | waiting  // They're a number, which will be called unless another key comes.
  | failed(Failure)
  | ringing(Phone)
  | incoming(caller_number: Keys)
  | ended

pub fn parse_register(line: [u8]) -> Phone? {
  ["REGISTER", site, extension] = (try line.utf8()).words().list() else return none
  names.parse_phone(site, extension)
}

pub fn parse_command(line: [u8]) -> Command? {
  match (try line.utf8()).words().list() {
    ["DIAL"] => :dial
    ["KEY", "#"] => :finish
    ["KEY", key] if key.size == 1 and key[0] is '0'..='9' | '*' => :key(key[0])
    ["HANGUP"] => :hang_up
    else => none
  }
}

expect parse_command("KEY 7") == :key('7') and parse_command("KEY *") == :key('*')
expect parse_command(each("", "KEY", "KEY 12", "KEY a", "DIAL 201", "dial")) is none

pub fn Notice.line(self) -> Text {
  match self {
    :ok => "OK"
    :refused(refusal) => "ERR {refusal.name}"
    :dial_tone => "DIALTONE"
    :more => "MORE"
    :waiting => "WAITING"
    :failed(failure) => "FAILED {failure.name}"
    :ringing(phone) => "RINGING {phone}"
    :incoming(number) => "INCOMING {number.utf8_lossy()}"
    :ended => "ENDED"
  }
}

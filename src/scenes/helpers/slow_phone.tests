// A phone that falls behind on its reading.
import net
import tasks
import server/scenarios { wait }
import ./phones { dial, flood, receive }

// A connection that reads only when it's told to, which a named one can't promise.
pub type SlowPhone { pub socket: net.Conn }

pub fn SlowPhone.register(phone: Str) -> SlowPhone {
  :ok(socket) = Net.connect("127.0.0.1", 8090) else panic("can't connect")
  slow = SlowPhone { socket }
  slow.write("REGISTER {phone.replace("/", " ")}\n")
  expect slow.read_all() == "REGISTERED {phone}\n"
  slow
}

pub fn SlowPhone.write(self, text: Str) {
  expect Net.write(@socket, text) is :sent
  wait(100ms)
}

// Reads until nothing has come for 100 ms.
pub fn SlowPhone.read_all(self) -> Text {
  var input = List<u8>()
  while tasks.limit_waits(100ms, () => Net.read(@socket, edit input, 1 << 16)) is :ok(_) {}
  input.utf8_lossy()
}

pub fn SlowPhone.stop_sending(self) { Net.shutdown(@socket) }

pub fn SlowPhone.is_closed(self) -> Bool {
  var input = List<u8>()
  tasks.limit_waits(1s, () => Net.read(@socket, edit input, 1)) is :closed
}

// Returns riverside/201, which is talking to general/201, and how many messages it has yet to read.
pub fn back_up() -> (SlowPhone, Size) {
  slow = SlowPhone.register("riverside/201")
  expect dial("general/201", "71201") == "RINGING riverside/201"
  slow.write("ANSWER\n")
  expect slow.read_all() == "INCOMING 401\nCONNECTED\n" and receive("general/201") == "CONNECTED"
  (slow, flood("general/201"))
}

// Has the phone send that many messages, and returns how many the switch passed on.
pub fn SlowPhone.chatter(self, count: Size) -> Size {
  @write("SAY a\n".repeat(count))
  receive("general/201").count("HEARD a")
}

// Returns how many messages the phone from `back_up` can send before its commands are held back.
pub fn find_brink() -> Size {
  (slow, _) = back_up()
  count = slow.chatter(2_000)
  expect count < 2_000
  Net.close(slow.socket)
  wait(1s)
  expect receive("general/201").ends_with("ENDED")
  count
}

// All that general/100 gets if riverside/201 dials 999 and then leaves.
pub const missed_999 =
  "EMERGENCY 999 riverside/201\nINCOMING 71201\nENDED\nMISSED 999 riverside/201 71201"

// How long a generated test pauses, or leaves a phone unread.
pub type Seconds = Int where 1 <= it <= 600

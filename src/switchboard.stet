// The phones that are online. Nothing here waits.
import shared_state { SharedState, Table, Visitor }
import ./names { Phone }

pub shared port Board = SharedState<Switchboard>

// Why a phone's command was refused. A refused command changes nothing.
pub type Refusal = taken

data Line {}

pub type Switchboard { lines: Table<Phone, Line> = Table() }

fn Switchboard.visit_tables(edit self, edit visitor: Visitor) { @lines.visit(edit visitor) }

pub fn new() -> SharedState<Switchboard> {
  shared_state.new(Switchboard {}, Switchboard.visit_tables)
}

pub fn Switchboard.register(edit self, phone: Phone) {
  if @lines.has(phone) { fail Refusal.taken }
  @lines.put(phone, Line {})
}

pub fn Switchboard.leave(edit self, phone: Phone) { @lines.remove(phone) }

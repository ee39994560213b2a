// The plan that's in force, and the phones that are online. Nothing here waits.
import shared_state { SharedState, Table, Visitor }
import ./names { Phone }
import ./plan { Plan }

pub shared port Board = SharedState<Switchboard>

// Why a phone's command was refused. A refused command changes nothing.
pub type Refusal = no_such_phone | taken

data Line {}

pub type Switchboard {
  pub readonly plan: Frozen<Plan> = Frozen.of(Plan.empty()),
  pub readonly revision: Int = 0,
  lines: Table<Phone, Line> = Table(),
}

fn Switchboard.visit_tables(edit self, edit visitor: Visitor) { @lines.visit(edit visitor) }

pub fn new() -> SharedState<Switchboard> {
  shared_state.new(Switchboard {}, Switchboard.visit_tables)
}

// Does nothing if this revision or a later one is already in force.
pub fn Switchboard.install(edit self, next: Frozen<Plan>, revision: Int) {
  if revision <= @revision { return }
  @plan = next
  @revision = revision
}

pub fn Switchboard.register(edit self, phone: Phone) {
  if not @plan.has_phone(phone) { fail Refusal.no_such_phone }
  if @lines.has(phone) { fail Refusal.taken }
  @lines.put(phone, Line {})
}

pub fn Switchboard.leave(edit self, phone: Phone) { @lines.remove(phone) }

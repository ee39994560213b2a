// Puts a plan in force. It's saved first, so that no phone is shown a number that a crash could
// undo.
import cores
import shared_state
import ./plan { Plan }
import ./saved { database }
import ./switchboard { Board }

pub type LoadError =
  | conflict  // Another administrator's plan was accepted while this one was being checked.
  | canceled

// Returns the plan's revision.
pub fn load(source: Str) -> Int {
  // A save that reported a failure may have worked, and then the switchboard is behind the disk.
  restore()

  replaces = shared_state.read(Board, board => board.revision)
  next = compile(source)
  if not saved.save_plan(source, replaces) { fail LoadError.conflict }
  install(next, replaces + 1)
  replaces + 1
}

// Puts the saved plan in force, unless it already is.
pub fn restore() {
  state = database.state()
  if state.revision > shared_state.read(Board, board => board.revision) {
    install(compile(state.source), state.revision)
  }
}

// A large plan takes seconds, so this leaves the calls' core free.
fn compile(source: Str) -> Frozen<Plan> {
  cores.compute(() => Frozen.of(plan.parse(source))) else fail LoadError.canceled
}

fn install(next: Frozen<Plan>, revision: Int) {
  shared_state.change(Board, (board, _) => board.install(next, revision))
}

// Puts a plan in force. It's saved first, so that no phone is shown a number that a crash could
// undo.
import cores
import shared_state
import ./plan { Plan }
import ./saved { database }
import ./switchboard { Board }

pub type LoadError =
  | conflict  // Another administrator's plan was accepted while this one was being checked.
  | canceled

// Whether a plan may break numbers that phones could have been shown.
pub type Mode = keep_numbers | renumber

pub data BreaksNumbers { numbers: List<Text> }

// Returns the plan's revision.
pub fn load(source: Str, mode: Mode) -> Int {
  // A save that reported a failure may have worked, and then the switchboard is behind the disk.
  restore()

  (current, replaces) = shared_state.read(Board, board => (board.plan, board.revision))
  next = compile(source)
  if mode is :keep_numbers {
    numbers = cores.compute(() => current.numbers_broken_by(next)) else fail LoadError.canceled
    if not numbers.is_empty() { fail BreaksNumbers { numbers } }
  }

  if not saved.save_plan(source, replaces) { fail LoadError.conflict }
  install(next, replaces + 1)
  replaces + 1
}

// Puts the saved plan in force, unless it already is.
pub fn restore() {
  state = database.state()
  if state.revision > shared_state.read(Board, board => board.revision) {
    install(compile(state.source), state.revision)
  }
}

// A large plan takes seconds, so this leaves the calls' core free.
fn compile(source: Str) -> Frozen<Plan> {
  cores.compute(() => Frozen.of(plan.parse(source))) else fail LoadError.canceled
}

fn install(next: Frozen<Plan>, revision: Int) {
  shared_state.change(
    Board,
    (board, tx) => board.install(edit tx, next, revision, Clock.monotonic()),
  )
}

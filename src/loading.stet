// Puts a plan in force. It's saved first, so that no phone is shown a number that a crash could
// undo.
import cores
import shared_state
import ./draft
import ./names { SiteName }
import ./plan { Plan }
import ./plan_spec
import ./saved { database }
import ./switchboard { Board }

pub type LoadError =
  | conflict  // Another administrator's plan was accepted while this one was being checked.
  | canceled

// Whether a plan may break numbers that people may be using.
pub type Mode = keep_numbers | renumber

pub data BreaksNumbers { numbers: List<Text> }

// Returns the plan's revision.
pub fn load(source: Str, mode: Mode) -> Int {
  // A save that reported a failure may have worked, and then the switchboard is behind the disk.
  claim before replace_plan(_, _, _, _, _) { restore returned _ }

  // What's proved of `replace_plan` is about the plan and the mode that were asked for.
  claim before replace_plan(_, _, _, text, how) { text == source and how == mode }
  claim if succeeds { replace_plan returned _ }

  restore()

  // Only another plan could drop a further phone, and then this one's save is refused.
  (current, revision, dropped_from) = shared_state.read(Board, board => {
    (board.plan, board.revision, board.sites_with_dropped_phones())
  })

  replace_plan(current, revision, dropped_from, source, mode)
  revision + 1
}

fn replace_plan(
  current: Frozen<Plan>,
  revision: Int,
  dropped_from: Set<SiteName>,
  source: Str,
  mode: Mode,
) {
  // A plan is saved only once it has been accepted, and found to leave no site without help and to
  // break no number unless it may.
  claim before saved.save_plan(text, replaces) {
    text == source and replaces == revision and any compile(compiled) returned next {
      compiled == text
        and plan_spec.leaves_no_site_without_help(next.draft)
        and (mode is :renumber or check_numbers(current, next, dropped_from) returned _)
    }
  }

  // It's put in force, and reported as loaded, only once it has been saved.
  claim before install(installed, _) {
    saved.save_plan returned true
      and any compile(text) returned next { text == source and identical(next, installed) }
  }

  claim if succeeds { install called }

  next = compile(source)
  draft.check_every_site_has_help(next.draft)
  if mode is :keep_numbers
      and cores.compute(() => check_numbers(current, next, dropped_from)) is none {
    fail LoadError.canceled
  }

  if not saved.save_plan(source, revision) { fail LoadError.conflict }
  install(next, revision + 1)
}

fn check_numbers(current: Plan, next: Plan, dropped_from: Set<SiteName>) {
  claim if succeeds { next.keeps_numbers_of(current) }
  claim if succeeds {
    every site in dropped_from { next.keeps_emergencies_of(current, site) }
  }

  numbers = current.numbers_broken_by(next)
  if not numbers.is_empty() { fail BreaksNumbers { numbers } }

  // These come second, so that a number that everyone would lose isn't listed twice.
  var emergencies = List<Text>()
  for site in dropped_from {
    emergencies.append(current.emergencies_broken_by(next, site))
  }

  if not emergencies.is_empty() { fail BreaksNumbers { numbers: emergencies } }
}

// Puts the saved plan in force, unless it already is.
pub fn restore() {
  state = database.state()
  if state.revision > shared_state.read(Board, board => board.revision) {
    install(compile(state.source), state.revision)
  }
}

// A large plan takes seconds, so this leaves the calls' core free.
fn compile(source: Str) -> Frozen<Plan> {
  cores.compute(() => Frozen.of(plan.parse(source))) else fail LoadError.canceled
}

fn install(next: Frozen<Plan>, revision: Int) {
  shared_state.change(
    Board,
    (board, tx) => board.install(edit tx, next, revision, Clock.monotonic()),
  )
}

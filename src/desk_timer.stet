// Notices the emergency calls that have rung one desk for too long. A caller's own connection
// can't, since it may be held up by a phone that isn't reading.
import shared_state
import tasks
import ./switchboard { Board }

pub fn run() {
  while tasks.sleep(time_to_next_check()) is :woke {
    tasks.isolated(check_desks) catch why {
      Log.line("can't check the desks: {why}")
      _ = tasks.sleep(1s)
    }
  }
}

fn time_to_next_check() -> Duration {
  now = Clock.monotonic()
  shared_state.read(Board, board => board.next_desk_check(now)) - now
}

fn check_desks() {
  shared_state.change(Board, (board, tx) => board.check_desks(edit tx, Clock.monotonic()))
}

// What survives a restart: the text of the plan that was accepted last.
import server/rules
import server/saved_state
import server/store

// The revision counts the plans that have been accepted. A new switch has an empty plan.
pub type State { pub readonly revision: Int = 0, pub readonly source: Text = "" }

pub State is store.Tables

pub State is saved_state.Stored {
  fn rules(_before: State, _after: State, edit _tx: saved_state.Tx) {}
}

pub const database = saved_state.Database<State>.new()

// Saves the plan that follows revision `replaces`. Returns false if another plan already has.
pub fn save_plan(source: Str, replaces: Int) -> Bool {
  database.change(rules.no_caller(), (state, _) => {
    if state.revision != replaces { return false }
    state.revision += 1
    state.source = source
    true
  })
}

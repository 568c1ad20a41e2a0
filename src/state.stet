// The saved surveys, which outlive a dropped call or a restart.
import server/rules
import server/saved_state
import server/store
import ./survey { Survey }

pub type State { surveys: store.Table<Text, Survey> = store.Table() }

pub State is store.Tables

pub State is saved_state.Stored {
  fn rules(_before: State, _after: State, edit _tx: saved_state.Tx) {}
}

pub const database = saved_state.Database<State>.new()

// Saves a new survey, and returns its id, which can't be guessed.
pub fn add(survey: Survey) -> Text {
  database.change(rules.no_caller(), (state, tx) => {
    id = tx.new_id()
    state.surveys.insert(id, survey)
    id
  })
}

pub fn find(id: Str) -> Survey {
  database.state().surveys.get(id) else panic("no survey is removed")
}

// Returns once the edit is on disk.
pub fn change(id: Str, make_edit: pure fn(edit Survey)) {
  database.change(rules.no_caller(), (state, _) => {
    if not state.surveys.update(id, survey => make_edit(edit survey)) {
      panic("no survey is removed")
    }
  })
}

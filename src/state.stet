// The saved surveys, which outlive a dropped call or a restart.
import server/rules
import server/saved_state
import server/store
import ./survey { Survey }

pub type State { surveys: store.Table<Text, Survey> = store.Table() }

pub State is store.Tables

pub State is saved_state.Stored {
  // A Survey's methods are proved to keep this. Here it also covers putting one survey over
  // another.
  fn rules(before: State, after: State, edit tx: saved_state.Tx) {
    flown_are_kept = after.surveys.all_changes(before.surveys, (_, was, now) => match (was, now) {
      (some(earlier), some(later)) => survey.keeps_flown(earlier, later)
      else => true
    })

    tx.guard_rule("a flight that's been flown never changes", flown_are_kept)
  }
}

pub const database = saved_state.Database<State>.new()

// Saves a new survey, and returns its id, which can't be guessed.
pub fn add(opened: Survey) -> Text {
  database.change(rules.no_caller(), (state, tx) => {
    id = tx.new_id()
    state.surveys.insert(id, opened)
    id
  })
}

pub fn find(id: Str) -> Survey {
  database.state().surveys.get(id) else panic("no survey is removed")
}

// Returns once the edit is on disk.
pub fn change<E: Copy + Owned>(id: Str, make_edit: pure fn(edit Survey) fails E) {
  database.change(rules.no_caller(), (state, _) => {
    if not state.surveys.update(id, it => make_edit(edit it)) { panic("no survey is removed") }
  })
}

// The saved surveys, which outlive a dropped call or a restart.
import tasks
import server/rules
import server/saved_state
import server/store
import ./refusal { Refusal }
import ./survey { Survey }

const lifetime = 30 * 24h  // from a survey's last change

// The version goes up with each change.
pub data Saved { survey: Survey, version: Int, changed_at: Moment }

data Indexes { changed_at: store.Index<Moment> }

Indexes is store.Indexes<Text, Saved> {
  fn add_keys(edit self, _id: Text, saved: Saved) { @changed_at.add(saved.changed_at) }
}

pub type State { surveys: store.Table<Text, Saved, store.InMemory, Indexes> = store.Table() }

pub State is store.Tables

pub State is saved_state.Stored {
  // A Survey's methods are proved to keep this. Here it also covers putting one survey over
  // another.
  fn rules(before: State, after: State, edit tx: saved_state.Tx) {
    flown_are_kept = after.surveys.all_changes(before.surveys, (_, was, now) => match (was, now) {
      (some(earlier), some(later)) => survey.keeps_flown(earlier.survey, later.survey)
      else => true
    })

    tx.guard_rule("a flight that's been flown never changes", flown_are_kept)
  }
}

pub const database = saved_state.Database<State>.new()

// Saves a new survey, and returns its id, which can't be guessed.
pub fn add(opened: Survey) -> Text {
  database.change(rules.no_caller(), (state, tx) => {
    id = tx.new_id()
    state.surveys.insert(id, Saved { survey: opened, version: 0, changed_at: tx.now })
    id
  })
}

pub fn find(id: Str) -> Saved {
  database.state().surveys.get(id) else fail Refusal.no_such_survey
}

// Makes the edit only if `is_ready` holds once other calls' changes have been made, and returns
// whether it did. By then, the edit is on disk.
pub fn change_if<E: Copy + Owned>(
  id: Str,
  is_ready: pure fn(Saved) -> Bool,
  make_edit: pure fn(edit Survey) fails E,
) -> Bool {
  database.change(rules.no_caller(), (state, tx) => {
    var saved = state.surveys.get(id) else fail Refusal.no_such_survey
    if not is_ready(saved) { return false }
    make_edit(edit saved.survey)
    saved.version += 1
    saved.changed_at = tx.now
    state.surveys.put(id, saved)
    true
  })
}

// The watch becomes due when the survey is no longer at that version.
pub fn watch(id: Str, version: Int) -> saved_state.Watch {
  database.watch(state => state.surveys.get(id)?.version != version)
}

// Runs until it's canceled.
pub fn remove_old_surveys() {
  while tasks.sleep(10m) is :woke {
    database.change(rules.no_caller(), (state, tx) => {
      _ = state.surveys.remove_range_by(
        it => it.changed_at,
        :before(tx.now - lifetime),
        limit: 10_000,
      )
    }) catch e {
      Log.line("can't remove old surveys, and will try again: {e}")
    }
  }
}

// The saved data, and the rules that every change to it has to follow.
import server/saved_state
import server/store
import ./plans { Name, Plan }
import ./rejection { Rejection }

const max_studies = 10_000

pub data Study { plan: Plan }

pub type State { studies: store.Table<Text, Study> = store.Table() }

pub State is store.Tables

pub const database = saved_state.Database<State>.new()

pub fn State.new() -> State { State {} }

pub State is saved_state.Stored {
  // This runs after every change, and nothing is saved if a rule is broken.
  fn rules(before: State, after: State, edit tx: saved_state.Tx) {
    plans_are_fixed = after.studies.all_changes(
      before.studies,
      (_, was, now) => was is none or was?.plan == now?.plan,
    )
    tx.guard_rule("a study's plan never changes", plans_are_fixed)
  }
}

pub fn State.study(self, name: Str) -> Study { @studies.get(name) else fail Rejection.missing }

// Opening a study again with the same plan does nothing, so a client that got no reply can retry.
pub fn State.open(edit self, name: Name, plan: Plan) {
  if @studies.get(name) is some(study) {
    if study.plan != plan { fail Rejection.exists }
    return
  }

  if @studies.size() >= max_studies { fail Rejection.full }
  @studies.insert(name, Study { plan })
}

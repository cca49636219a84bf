// The stored data, and the rules that every change to it has to follow.
import server/saved_state
import server/store
import ./belt { Belt }
import ./inbox { Progress }

pub type State {
  pub controllers: store.Table<Text, Progress> = store.Table(),
  pub belts: store.Table<Text, Belt> = store.Table(),
}

pub State is store.Tables

pub const database = saved_state.Database<State>.new()

pub State is saved_state.Stored {
  // This runs after every change, and nothing is saved if a rule is broken.
  fn rules(before: State, after: State, edit tx: saved_state.Tx) {
    only_goes_on = after.controllers.all_changes(before.controllers, (_, earlier, later) => {
      last = earlier else return true
      later is some(next) and (next.run, next.number) >= (last.run, last.number)
    })

    tx.guard_rule("a controller's reports are never taken back", only_goes_on)
  }
}

// A belt has no row until something happens on it.
pub fn State.belt(self, name: Str) -> Belt { @belts.get(name) else Belt() }

pub fn State.belt_to_edit(edit self, name: Str) -> edit Belt {
  if not @belts.has(name) { @belts.insert(name, Belt()) }
  edit belt = @belts.get_to_edit(name) else panic("it has just been added")
  belt
}

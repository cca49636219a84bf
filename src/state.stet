// The stored data, and the rules that every change to it has to follow.
import server/saved_state
import server/store

pub data Belt { travel: Int = 0 }

pub type State { pub belts: store.Table<Text, Belt> = store.Table() }

pub State is store.Tables

pub const database = saved_state.Database<State>.new()

pub State is saved_state.Stored {
  fn rules(_before: State, _after: State, edit _tx: saved_state.Tx) {}
}

// A belt has no row until something happens on it.
pub fn State.belt(self, name: Str) -> Belt { @belts.get(name) else Belt {} }

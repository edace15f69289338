// The stored data, and the rules that it follows.
import server/saved_state { Tx }
import server/store
import ./attributes { Attribute }

pub type State { pub attributes: store.Table<Text, Attribute> = store.Table() }
pub State is store.Tables

pub const database = saved_state.Database<State>.new()

pub State is saved_state.Stored {
  fn rules(_before: State, _after: State, edit _tx: Tx) {}
}

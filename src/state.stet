// The stored data, and the rules that every write to it has to follow.
import server/saved_state
import server/store
import ./lines { Line, LineId }
import ./names { CarNumber, OptionCode, Version }

// Lines are never removed once they're released, since old cars still need them.
const max_lines = 250_000

// What the customer chose. The options are sorted, and have no repeats.
pub data Order { version: Version, options: List<OptionCode> }

pub type State {
  // Cars keep coming for as long as the plant runs, so they're kept on disk.
  pub orders: store.Table<CarNumber, Order, store.OnDisk> = store.Table(),
  pub lines: store.Table<LineId, Line> = store.Table(max_rows: max_lines),
}

pub State is store.Tables

pub const database = saved_state.Database<State>.new()

pub State is saved_state.Stored {
  // This runs after every write, and nothing is saved if a rule is broken.
  fn rules(before: State, after: State, edit tx: saved_state.Tx) {
    orders_advance = after.orders.all_changes(before.orders, (_, was, now) => {
      match (was, now) {
        (some(earlier), some(later)) => later.version > earlier.version
        else => true
      }
    })

    tx.guard_rule("an order is only replaced by a newer version", orders_advance)
  }
}

// The stored data, and the rules that it follows. An account watches one codebase, so every key
// begins with the account's id, and every row is `Private` to it.
import server/private_rows { Private }
import server/saved_state { Tx }
import server/store
import ./names { FunctionName }

// The functions that have a marker in one release, sorted and without repeats.
pub data Release { markers: List<FunctionName> }

pub type State {
  // By account and name.
  pub releases: store.Table<(Text, Text), Private<Release>, store.InMemory, ReleaseIndexes> =
    store.Table(),
}

pub State is store.Tables

pub const database = saved_state.Database<State>.new()

pub data ReleaseIndexes { markers: store.Index<Text> }

ReleaseIndexes is store.Indexes<(Text, Text), Private<Release>> {
  fn add_keys(edit self, key: (Text, Text), stored: Private<Release>) {
    @markers.add_amount(key.0, stored.read_for_index(@markers).markers.size)
  }
}

pub State is saved_state.Stored {
  keeps_members = true

  // This runs after every change, whichever route made it. If a rule is broken, nothing is saved.
  fn rules(before: State, after: State, edit tx: Tx) {
    // A new table won't compile until it's listed here.
    State { releases } = after

    only_own_rows =
      releases.all_changes(before.releases, (key, _, row) => is_own(tx.user_id, key.0, row))

    tx.guard_rule("an account changes only its own rows", only_own_rows)

    // Otherwise a marker that's added today would be credited with the release's whole past.
    releases_fixed = releases.all_changes(before.releases, (_, old_row, new_row) => {
      old_row is none or new_row is none
    })

    tx.guard_rule("a release's markers are never edited", releases_fixed)

    tx.guard_rule(
      "an account's releases are within its quota",
      releases.count_under(tx.user_id) <= 10_000
        and releases.sum_by(it => it.markers, tx.user_id) <= 2_000_000,
      message: "An account has at most 10,000 releases, with 2,000,000 markers among them.",
    )
  }
}

// Whether a row that was saved or removed under `account` belongs to the user.
fn is_own<T>(user_id: Str, account: Str, row: Private<T>?) -> Bool {
  account == user_id and (row is none or row?.owner == user_id)
}

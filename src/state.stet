// The stored data, and the rules that it follows. An account watches one codebase, so every key
// begins with the account's id, and every row is `Private` to it.
import time { Date }
import server/private_rows { Private }
import server/saved_state { Tx }
import server/store { Indexes, Place, SavedKey }
import ./access { Viewer }
import ./call_graph { Entry }
import ./names { FunctionName }
import ./policy { Policy }
import ./quotas
import ./timeline { Span }

// The functions that have a marker in one release, sorted and without repeats.
pub data Release { markers: List<FunctionName> }

// A release was deleted, so what it ran until then may have had other markers.
pub data Past {}

// What's kept of a batch, so that it's recognized however late it's resent.
pub data Receipt { digest: [u8; 32] }

// A marker has this row once it has been hit. `latest` is the end of the latest batch with a hit.
pub data Hits { count: Int, latest: Moment } where count > 0

// A refused batch said that a function had run.
pub data Doubt {}

// The periods that servers reported for one release, merged where they touch.
pub data Uptime { periods: List<Span> }

// A counted batch had this role.
pub data SeenRole {}

// The role, the release and the end of a server's latest batch with some time. Until it sends one,
// this has the role and release of the last batch that was counted, and no `until`.
pub data LastReport { release: Text, until: Moment?, role: Text? = none }

pub data CallList { entries: List<Entry>, uploaded_at: Moment }

// The keys of the periods. The date is the one in UTC on which they began, so that a heartbeat
// rewrites one small row. The release needn't be registered yet.
pub type ReleaseDay = (Text, Text, Date)     // account, release, date
pub type RoleDay = (Text, Text, Text, Date)  // account, role, release, date

pub type State {
  // By account and name.
  pub releases: store.Table<(Text, Text), Private<Release>, store.InMemory, ReleaseIndexes> =
    store.Table(),

  // By account and release. The row stays after a correction.
  pub pasts: store.Table<(Text, Text), Private<Past>> = store.Table(),

  // By account, server and the batch's id. There's one for every heartbeat, so they're on disk.
  pub receipts: store.Table<(Text, Text, Text), Private<Receipt>, store.OnDisk> = store.Table(),

  // By account and marker.
  pub hits: store.Table<(Text, Text), Private<Hits>> = store.Table(),

  // By account and function.
  pub doubts: store.Table<(Text, Text), Private<Doubt>> = store.Table(),

  // By account, once `doubts` has had no room for a name. Any function may then have been the one.
  pub lost_doubts: store.Table<Text, Private<Doubt>> = store.Table(),

  // Every batch adds its period here.
  pub uptime: store.Table<ReleaseDay, Private<Uptime>, store.InMemory, UptimeIndexes> =
    store.Table(),

  // By account and role.
  pub roles: store.Table<(Text, Text), Private<SeenRole>> = store.Table(),

  // A batch with a role adds its period here too.
  pub role_uptime: store.Table<RoleDay, Private<Uptime>, store.InMemory, UptimeIndexes> =
    store.Table(),

  // By account and server.
  pub servers: store.Table<(Text, Text), Private<LastReport>> = store.Table(),

  // By account.
  pub policies: store.Table<Text, Private<Policy>> = store.Table(),
  pub call_lists: store.Table<Text, Private<CallList>> = store.Table(),
}

pub State is store.Tables

pub const database = saved_state.Database<State>.new()

pub data ReleaseIndexes { markers: store.Index<Text> }

ReleaseIndexes is store.Indexes<(Text, Text), Private<Release>> {
  fn add_keys(edit self, key: (Text, Text), stored: Private<Release>) {
    @markers.add_amount(key.0, stored.read_for_index(@markers).markers.size)
  }
}

pub data UptimeIndexes { periods: store.Index<Text> }

UptimeIndexes is store.Indexes<ReleaseDay, Private<Uptime>> {
  fn add_keys(edit self, key: ReleaseDay, stored: Private<Uptime>) {
    @periods.add_amount(key.0, stored.read_for_index(@periods).periods.size)
  }
}

UptimeIndexes is store.Indexes<RoleDay, Private<Uptime>> {
  fn add_keys(edit self, key: RoleDay, stored: Private<Uptime>) {
    @periods.add_amount(key.0, stored.read_for_index(@periods).periods.size)
  }
}

pub State is saved_state.Stored {
  keeps_members = true

  // This runs after every change, whichever route made it. If a rule is broken, nothing is saved.
  fn rules(before: State, after: State, edit tx: Tx) {
    only_own_rows = changes_only_own_rows(before, after, tx.user_id)
    kept_only_own_rows = tx.keeps_rule("an account changes only its own rows", only_own_rows)
    proved require kept_only_own_rows
    if not only_own_rows { return }  // The rules below open rows as the user.

    releases_fixed = edits_no_release(before, after)
    kept_releases_fixed = tx.keeps_rule("a release's markers are never edited", releases_fixed)
    proved require kept_releases_fixed

    pasts_noted = notes_every_past(before, after)
    kept_pasts_noted = tx.keeps_rule("a deleted release's past is noted for ever", pasts_noted)
    proved require kept_pasts_noted

    // Together, these two keep a resent batch from counting, since it has its receipt already.
    receipts_fixed = keeps_every_row(before.receipts, after.receipts)
    kept_receipts_fixed = tx.keeps_rule("a receipt is kept for ever", receipts_fixed)
    proved require kept_receipts_fixed

    from_new_batch =
      not is_unchanged(before.receipts, after.receipts) or has_same_evidence(before, after)
    kept_from_new_batch = tx.keeps_rule("evidence only comes with a new batch", from_new_batch)
    proved require kept_from_new_batch

    viewer = access.writer_for(tx)
    hits_only_grow = forgets_no_hit(before, after, viewer)
    kept_hits_only_grow = tx.keeps_rule("a hit is never forgotten", hits_only_grow)
    proved require kept_hits_only_grow

    doubts_fixed = keeps_every_row(before.doubts, after.doubts)
      and keeps_every_row(before.lost_doubts, after.lost_doubts)
    kept_doubts_fixed = tx.keeps_rule("a doubt is kept for ever", doubts_fixed)
    proved require kept_doubts_fixed

    guard_quotas(before, after, viewer, edit tx)
  }
}

fn changes_only_own_rows(before: State, after: State, user: Str) -> Bool {
  // A new table won't compile until it's listed here.
  State {
    releases,
    pasts,
    receipts,
    hits,
    doubts,
    lost_doubts,
    uptime,
    roles,
    role_uptime,
    servers,
    policies,
    call_lists,
  } = after

  releases.all_changes(before.releases, (key, _, row) => is_own(user, key.0, row))
    and pasts.all_changes(before.pasts, (key, _, row) => is_own(user, key.0, row))
    and receipts.all_changes(before.receipts, (key, _, row) => is_own(user, key.0, row))
    and hits.all_changes(before.hits, (key, _, row) => is_own(user, key.0, row))
    and doubts.all_changes(before.doubts, (key, _, row) => is_own(user, key.0, row))
    and lost_doubts.all_changes(before.lost_doubts, (key, _, row) => is_own(user, key, row))
    and uptime.all_changes(before.uptime, (key, _, row) => is_own(user, key.0, row))
    and roles.all_changes(before.roles, (key, _, row) => is_own(user, key.0, row))
    and role_uptime.all_changes(before.role_uptime, (key, _, row) => is_own(user, key.0, row))
    and servers.all_changes(before.servers, (key, _, row) => is_own(user, key.0, row))
    and policies.all_changes(before.policies, (key, _, row) => is_own(user, key, row))
    and call_lists.all_changes(before.call_lists, (key, _, row) => is_own(user, key, row))
}

// Whether a row that was saved or removed under `account` belongs to the user.
fn is_own<T>(user_id: Str, account: Str, row: Private<T>?) -> Bool {
  account == user_id and (row is none or row?.owner == user_id)
}

// Otherwise a marker that's added today would be credited with the release's whole past.
fn edits_no_release(before: State, after: State) -> Bool {
  after.releases.all_changes(before.releases, (_, old_row, new_row) => {
    old_row is none or new_row is none
  })
}

// Nor may that happen by deleting a release and registering it again, which looks for its past. One
// that hasn't reported needs that row too, since a batch can arrive at any time.
fn notes_every_past(before: State, after: State) -> Bool {
  keeps_every_row(before.pasts, after.pasts)
    and after.releases.all_changes(before.releases, (key, _, row) => {
      row is not none or after.pasts.has(key)
    })
}

fn has_same_evidence(before: State, after: State) -> Bool {
  is_unchanged(before.hits, after.hits)
    and is_unchanged(before.uptime, after.uptime)
    and is_unchanged(before.roles, after.roles)
    and is_unchanged(before.role_uptime, after.role_uptime)
}

// The rule's proof needs this to be inline.
inline fn forgets_no_hit(before: State, after: State, viewer: Viewer) -> Bool {
  after.hits.all_changes(before.hits, (_, old_row, new_row) => {
    earlier = old_row else return true
    new_row is some(later) and viewer.open(later).count >= viewer.open(earlier).count
  })
}

// Whether no row was added, edited or removed.
fn is_unchanged<K: SavedKey, V: Copy + Owned + Equal, In: Place<V>, By: Indexes<K, V>>(
  before: store.Table<K, V, In, By>,
  after: store.Table<K, V, In, By>,
) -> Bool {
  after.all_changes(before, (_, _, _) => false)
}

// Whether no row was edited or removed. There may be new ones.
fn keeps_every_row<K: SavedKey, V: Copy + Owned + Equal, In: Place<V>, By: Indexes<K, V>>(
  before: store.Table<K, V, In, By>,
  after: store.Table<K, V, In, By>,
) -> Bool {
  after.all_old_rows(before, _ => false)
}

// A request may run into the quotas, so each has a message, which it gets with a 409.
fn guard_quotas(before: State, after: State, viewer: Viewer, edit tx: Tx) {
  user = viewer.account()
  tx.guard_rule(
    "an account's batches are within its quota",
    after.receipts.count_under(user) <= quotas.batches
      and after.hits.count_under(user) <= quotas.hit_markers
      and after.servers.count_under(user) <= quotas.servers,
    message: "An account has at most 100,000,000 batches, 1,000,000 servers and 100,000 hit markers.",
  )

  tx.guard_rule(
    "an account's roles are within its quota",
    after.roles.count_under(user) <= quotas.roles,
    message: "An account's batches have at most 100 different roles.",
  )

  tx.guard_rule(
    "an account's periods are within its quota",
    has_small_days(before.uptime, after.uptime, viewer)
      and has_small_days(before.role_uptime, after.role_uptime, viewer)
      and after.uptime.sum_by(it => it.periods, user) <= quotas.periods
      and after.role_uptime.sum_by(it => it.periods, user) <= quotas.periods,
    message: "There are too many gaps between batches. Begin each where the last one ended.",
  )

  tx.guard_rule(
    "an account's releases are within its quota",
    after.releases.count_under(user) <= quotas.releases
      and after.releases.sum_by(it => it.markers, user) <= quotas.listed_markers,
    message: "An account has at most 10,000 releases, with 2,000,000 markers among them.",
  )
}

fn has_small_days<K: SavedKey, By: Indexes<K, Private<Uptime>>>(
  before: store.Table<K, Private<Uptime>, store.InMemory, By>,
  after: store.Table<K, Private<Uptime>, store.InMemory, By>,
  viewer: Viewer,
) -> Bool {
  after.all_new_values(
    before,
    row => viewer.open(row).periods.size,
    count => count <= quotas.periods_in_a_day,
  )
}

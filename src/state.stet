// The stored data. Each change is synced to a log on disk before its response is sent. The present
// is kept in memory. The past has no quota, so its tables have to be on disk.
part state/indexes, state/items, state/links, state/rules

import error
import server/saved_state { Tx }
import server/store
import ./access { Role }
import ./consistency
import ./item { Content, Item, Revision, Stamp }
import ./link { Link, LinkKey, Removal, RelinkRecord, Revisions }
import ./model { End, Model, Name }
import ./move_rules
import ./relink_rules
import ./removal_rules
import ./starting { Takeover }
import ./suspicion
import ./suspicion_rules
import ./waiver { Waiver, WaiverKey }
import ./waiver_rules

pub type Links = store.Table<LinkKey, Link, store.InMemory, LinkIndexes>

// By item and field, the revision that last changed it. It has no edits from before
// `relink_records` were kept.
type LastEdits = store.Table<(Name, Name), Int, store.OnDisk>

// The id of each waiver that hasn't ended. A waiver is ended by removing its row here.
pub type ActiveWaivers = store.Table<WaiverKey, Text, store.InMemory, ActiveIndexes>

pub type State {
  pub roles: store.Table<Text, List<Role>> = store.Table(),  // by member id
  pub model: Model = Model {},
  pub items: store.Table<Name, Item, store.InMemory, ItemIndexes> = store.Table(),
  // By item and revision.
  pub history: store.Table<(Name, Int), Revision, store.OnDisk> = store.Table(),
  pub last_edits: LastEdits = store.Table(),
  pub links: Links = store.Table(),
  // For each link that has ever been removed, what decides how it starts if it's made again. A
  // later removal replaces the record, and no route lists these.
  pub relink_records: store.Table<LinkKey, RelinkRecord, store.OnDisk> = store.Table(),
  // What `GET /removals` lists: every removal since this table was added, numbered in order from 0.
  pub removals: store.Table<Int, Removal, store.OnDisk, RemovalIndexes> = store.Table(),
  // Every waiver ever given, by id. Later ones have greater ids.
  pub waivers: store.Table<Text, Waiver, store.OnDisk, WaiverIndexes> = store.Table(),
  pub active_waivers: ActiveWaivers = store.Table(),
}

pub State is store.Tables { relink_records as "removed_links" }

pub const database = saved_state.Database<State>.new()

// An admin has no row here until they give themselves a role.
pub fn State.roles_of(self, member_id: Str) -> List<Role> { @roles.get(member_id) else [] }

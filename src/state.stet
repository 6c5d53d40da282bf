// The stored data, and the rules that every change to it has to pass.
import server/api_keys
import server/private_rows { Private }
import server/saved_state { Tx }
import server/store
import ./access { Viewer }
import ./days
import ./events { Events, Roster }
import ./history_rules { is_kept, other_homes_are_kept, Past }
import ./network { Network, Second }

const max_homes_per_owner = 100
const max_staff_per_home = 100
const rows_per_sweep = 2000

pub type HomeName = Text where 1 <= it.char_count() <= 100
pub data Details { name: HomeName }
pub data Home { owner_id: Text, details: Private<Details> }
pub data HomeIndexes { owner: store.Index<Text> }

pub HomeIndexes is store.Indexes<Text, Home> {
  fn add_keys(edit self, _id: Text, home: Home) { @owner.add(home.owner_id) }
}

// Lets one member see one home. Its key is the home's id and the member's.
pub data Invitation { invited_at: Moment }
pub data StaffIndexes { member: store.Index<Text> }

pub StaffIndexes is store.Indexes<(Text, Text), Invitation> {
  fn add_keys(edit self, key: (Text, Text), _invitation: Invitation) { @member.add(key.1) }
}

// A home that has been deleted, but whose history hasn't all been removed yet.
pub data Leftovers { next_sweep: Moment }
pub data LeftoverIndexes { sweep: store.Due }

pub LeftoverIndexes is store.Indexes<Text, Leftovers> {
  fn add_keys(edit self, _id: Text, leftovers: Leftovers) { @sweep.add(leftovers.next_sweep) }
}

// Days since the start of 1970, in UTC.
pub type Day = Int

// Each `Private` value belongs to a home's id, and not to its owner's, so that access to one home
// never opens another.
pub type State {
  pub homes: store.Table<Text, Home, store.InMemory, HomeIndexes> = store.Table(),
  pub leftovers: store.Table<Text, Leftovers, store.InMemory, LeftoverIndexes> = store.Table(),

  // Each of these keys begins with a home's id.
  pub staff: store.Table<(Text, Text), Invitation, store.InMemory, StaffIndexes> = store.Table(),
  pub rosters: store.Table<Text, Private<Roster>, store.OnDisk> = store.Table(),
  pub events: store.Table<(Text, Second), Private<Events>, store.OnDisk> = store.Table(),
  pub checkpoints: store.Table<(Text, Day), Private<Network>, store.OnDisk> = store.Table(),

  // How many events a day has, and how many of those are failed commands. The second leaves out any
  // that were stored before there was such a table. The first also says which days get a
  // checkpoint.
  pub event_counts: store.Table<(Text, Day), Int, store.OnDisk> = store.Table(),
  pub failure_counts: store.Table<(Text, Day), Int, store.OnDisk> = store.Table(),
}

// Checkpoints follow the rules of the release that made them. So when `Network.apply` changes its
// answers, store them under a new name and remove the old one. Hubs' batches then make them again.
pub State is store.Tables {
  checkpoints as "checkpoints_2"
  removed = ["checkpoints"]
}

pub spec fn State.past(self) -> Past {
  Past { events: @events.contents(), checkpoints: @checkpoints.contents() }
}

pub const database = saved_state.Database<State>.new()

// Deletes a removed member's homes and some of their invitations, of which they may have any
// number. Returns whether to call it again. `tx` has to act for that member.
pub fn State.remove_member(edit self, edit tx: Tx) -> Bool {
  invitations = @staff.all_with_key(it => it.member, tx.user_id).limit(rows_per_sweep).keys()
  for key in invitations { @staff.remove(key) }
  for id in @homes.all_with_key(it => it.owner, tx.user_id).keys() { @remove_home(edit tx, id) }
  invitations.size == rows_per_sweep
}

// All access ends at once. The history may be too long for one change, so it's left to `sweep`.
pub fn State.remove_home(edit self, edit tx: Tx, id: Str) {
  api_keys.revoke_team_keys(edit tx, id)
  @homes.remove(id)
  _ = @staff.remove_range(:under(id))
  @leftovers.insert(id, Leftovers { next_sweep: tx.now })
}

// Removes at most a day of a deleted home's history, and comes back for the rest. A limit on rows
// isn't enough, since one row can hold a whole network or a whole day's events.
pub fn State.sweep(edit self, edit _tx: Tx, id: Str) {
  claim every viewer: Viewer {
    (old @leftovers).row(viewer.home()) is not none or is_kept((old self).past(), @past(), viewer)
  }

  if not @leftovers.has(id) { return }

  // A new table won't compile until it's listed here.
  State {
    homes: _,
    leftovers: _,
    staff: _,
    rosters: _,
    events: _,
    event_counts: _,
    failure_counts: _,
    checkpoints: _,
  } = self

  @rosters.remove(id)
  if @events.all().under(id).limit(1).keys() is [(_, first)] {
    day = days.day_of(first)
    end = days.start_of(day + 1)
    _ = @events.remove_range(:between((id, first), (id, end)), limit: rows_per_sweep)
    @event_counts.remove((id, day))
    @failure_counts.remove((id, day))
    @checkpoints.remove((id, day))
    _ = @leftovers.update(id, leftovers => { leftovers.next_sweep += 1ms })
  } else {
    // These went with their days' events, but nothing may be left behind.
    _ = @event_counts.remove_range(:under(id))
    _ = @failure_counts.remove_range(:under(id))
    _ = @checkpoints.remove_range(:under(id))
    @leftovers.remove(id)
  }

  proof other_homes_are_kept((old self).past(), @past(), id)
}

pub State is saved_state.Stored {
  keeps_members = true

  fn rules(before: State, after: State, edit tx: Tx) {
    by_owner = only_owners_change_homes(before, after, tx)
    kept_by_owner = tx.keeps_rule("only its owner can add, change or remove a home", by_owner)
    proved require kept_by_owner

    few_homes = owners_have_few_homes(before, after)
    tx.guard_rule("a member owns at most 100 homes", few_homes, message: "You have too many homes.")

    invited_by_owner = only_owners_invite(before, after, tx)
    kept_invited_by_owner =
      tx.keeps_rule("only a home's owner invites staff, who may only leave", invited_by_owner)
    proved require kept_invited_by_owner

    no_staff_left = staff_go_with_homes(before, after)
    kept_no_staff_left = tx.keeps_rule("invitations end with their home", no_staff_left)
    proved require kept_no_staff_left

    few_staff = homes_have_few_staff(before, after)
    tx.guard_rule(
      "a home has at most 100 staff",
      few_staff,
      message: "This home has too many staff.",
    )

    by_hub = only_hubs_change_history(before, after, tx)
    tx.guard_rule("only its hub adds to a home's history, which lasts as long as the home", by_hub)

    only_deleted = only_deleted_homes_are_swept(before, after)
    kept_only_deleted = tx.keeps_rule("only a deleted home is swept", only_deleted)
    proved require kept_only_deleted

    // Until a home is deleted, no change loses one of its events or spoils one of its checkpoints.
    if not tx.skips_proof {
      proved require every viewer: Viewer {
        before.leftovers.row(viewer.home()) is not none
          or is_kept(before.past(), after.past(), viewer)
      }
    }
  }
}

fn only_owners_change_homes(before: State, after: State, tx: Tx) -> Bool {
  after.homes.all_old_rows(before.homes, home => home.owner_id == tx.user_id)
    and after.homes.all_new_values(before.homes, home => home.owner_id, id => id == tx.user_id)
}

fn owners_have_few_homes(before: State, after: State) -> Bool {
  after.homes.all_new_values(
    before.homes,
    home => home.owner_id,
    id => after.homes.count_by(it => it.owner, id) <= max_homes_per_owner,
  )
}

fn only_owners_invite(before: State, after: State, tx: Tx) -> Bool {
  after.staff.all_changes(before.staff, ((home, member_id), _, invitation) => {
    before.homes.get(home)?.owner_id == tx.user_id
      or (invitation is none and member_id == tx.user_id)
  })
}

// The rule's proof needs this to be inline.
inline fn staff_go_with_homes(before: State, after: State) -> Bool {
  after.homes.all_changes(before.homes, (id, _, home) => {
    home is not none or after.staff.count_under(id) == 0
  })
}

fn homes_have_few_staff(before: State, after: State) -> Bool {
  after.staff.all_changes(before.staff, ((home, _), _, _) => {
    after.staff.count_under(home) <= max_staff_per_home
  })
}

fn only_deleted_homes_are_swept(before: State, after: State) -> Bool {
  after.leftovers.all_changes(before.leftovers, (id, was, now) => {
    was is not none or now is none or not after.homes.has(id)
  })
}

fn only_hubs_change_history(before: State, after: State, tx: Tx) -> Bool {
  // A new table won't compile until it's listed here.
  State {
    homes: _,
    leftovers: _,
    staff: _,
    rosters,
    events,
    event_counts,
    failure_counts,
    checkpoints,
  } = after

  // A hub also removes the checkpoints that a late event has made stale.
  rosters.all_changes(before.rosters, (home, _, row) => after.may_change(tx, home, row))
    and after.may_change_all(tx, before.events, events)
    and after.may_change_all(tx, before.event_counts, event_counts)
    and after.may_change_all(tx, before.failure_counts, failure_counts)
    and after.may_change_all(tx, before.checkpoints, checkpoints, hub_may_remove: true)
}

// A `Private` row says which home it's for, and a count doesn't.
trait HistoryRow { may_belong_to(self, home: Str) -> Bool }

Private<T> is HistoryRow {
  fn may_belong_to(self, home: Str) -> Bool { @owner == home }
}

Int is HistoryRow {
  fn may_belong_to(self, _home: Str) -> Bool { true }
}

// Its keys are a home's id, and a second or a day.
type HistoryTable<T: Copy + Owned + store.DiskRow> = store.Table<(Text, Int), T, store.OnDisk>

fn State.may_change_all<T: HistoryRow + Copy + Owned + Equal + store.DiskRow>(
  self,
  tx: Tx,
  before: HistoryTable<T>,
  after: HistoryTable<T>,
  hub_may_remove: Bool = false,
) -> Bool {
  after.all_changes(before, ((home, _), _, row) => {
    @may_change(tx, home, row) or (hub_may_remove and row is none and is_hub(tx, home))
  })
}

// `row` is none if it's being removed.
fn State.may_change<T: HistoryRow>(self, tx: Tx, home: Str, row: T?) -> Bool {
  saved = row else return not @homes.has(home)
  saved.may_belong_to(home) and is_hub(tx, home)
}

fn is_hub(tx: Tx, home: Str) -> Bool {
  api_keys.list(tx.members, :team(home)).any(key => tx.user_id == "key:{key.id}")
}

// The stored data, and the rules that every change to it has to pass.
import server/private_rows { Private }
import server/saved_state { Tx }
import server/store

const max_homes_per_owner = 100

pub type HomeName = Text where 1 <= it.char_count() <= 100
pub data Details { name: HomeName }
pub data Home { owner_id: Text, details: Private<Details> }
pub data HomeIndexes { owner: store.Index<Text> }

pub HomeIndexes is store.Indexes<Text, Home> {
  fn add_keys(edit self, _id: Text, home: Home) { @owner.add(home.owner_id) }
}

// Each `Private` value belongs to a home's id, and not to its owner's, so that access to one home
// never opens another.
pub type State { pub homes: store.Table<Text, Home, store.InMemory, HomeIndexes> = store.Table() }

pub State is store.Tables

pub const database = saved_state.Database<State>.new()

// Deletes a removed member's homes. The library calls it as that member.
pub fn State.remove_member(edit self, edit tx: Tx, _member_id: Str) {
  State { homes: _ } = self  // A new table won't compile until it's listed here.
  for id in @homes.all_with_key(it => it.owner, tx.user_id).keys() { @homes.remove(id) }
}

pub State is saved_state.Stored {
  keeps_members = true

  fn rules(before: State, after: State, edit tx: Tx) {
    State { homes } = after  // A new table won't compile until it's listed here.

    by_owner = homes.all_old_rows(before.homes, home => home.owner_id == tx.user_id)
      and homes.all_new_values(before.homes, home => home.owner_id, id => id == tx.user_id)
    tx.guard_rule("only its owner can add, change or remove a home", by_owner)

    within_limit = homes.all_new_values(
      before.homes,
      home => home.owner_id,
      id => homes.count_by(it => it.owner, id) <= max_homes_per_owner,
    )

    tx.guard_rule(
      "a member owns at most 100 homes",
      within_limit,
      message: "You have too many homes.",
    )
  }
}

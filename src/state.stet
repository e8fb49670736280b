// The stored data, and the rules that every change to it has to follow.
import error
import server/saved_state { Tx }
import server/store
import ./name { Name }
import ./role { Role }

// A user whose token was revoked has no hash. The row stays, since history names them.
pub data User { name: Name, role: Role, token_hash: Text? }

pub data UserIndexes { token_hash: store.Index<Text> }

pub UserIndexes is store.Indexes<Text, User> {
  fn add_keys(edit self, _id: Text, user: User) {
    if user.token_hash is some(hash) { @token_hash.add_unique(hash) }
  }
}

pub type State { pub users: store.Table<Text, User, store.InMemory, UserIndexes> = store.Table() }
pub State is store.Tables

pub const database = saved_state.Database<State>.new()

pub State is saved_state.Stored {
  // A token can be revoked while a request that used it is waiting for its turn.
  fn check_caller(self, user: saved_state.AppUser, _now: Moment) {
    hash = user.key_hash else return
    if @users.get(user.id)?.token_hash != some(hash) { fail error.new(401, code: "token_revoked") }
  }

  fn rules(before: State, after: State, edit tx: Tx) {
    // A new table won't compile until it's listed here.
    State { users } = after

    by_admin = users.all_changes(before.users, (_, _, _) => tx.role == Role.admin.rank)
    tx.guard_rule("only an admin changes users", by_admin)
  }
}

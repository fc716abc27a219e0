// What the server saves, and the rules that every change has to follow.
import server/members
import server/saved_state
import server/store
import ../share/names { Name }
import ./model/household { Household }

pub data HouseholdIndexes { member: store.Index<Text> }

pub HouseholdIndexes is store.Indexes<Text, Household> {
  fn add_keys(edit self, _id: Text, home: Household) {
    for user_id, _ in home.members { @member.add(user_id) }
  }
}

pub type State {
  pub names: store.Table<Text, Name> = store.Table(),  // by user id
  pub households: store.Table<Text, Household, store.InMemory, HouseholdIndexes> = store.Table(),
}

pub State is store.Tables

pub const database = saved_state.Database<State>.new()

// Users sign in with an email address that they've shown is theirs. Their session is in a cookie.
pub const store_options: saved_state.Options = saved_state.Options {
  members: members.Options { token_transport: :cookie, names: :confirmed_emails },
}

pub State is saved_state.Stored {
  keeps_members = true
  keeps_jobs = true

  // This runs after every change. If a rule is broken, nothing is saved.
  fn rules(before: State, after: State, edit tx: saved_state.Tx) {
    State { names, households } = after
    user_id = copy tx.user_id

    only_own_name = names.all_changes(before.names, (id, _, _) => id == user_id)
    kept_names = tx.keeps_rule("nobody sets someone else's name", only_own_name)
    proved require kept_names

    only_owners = households.all_old_rows(before.households, home => home.is_owner(user_id))
    kept_households = tx.keeps_rule("only an owner changes a household", only_owners)
    proved require kept_households
  }
}

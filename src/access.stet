// Who may see and do what. Queries and mutations get their rows from these functions, and don't
// test the user themselves.
import calls
import zone { LocalTime }
import server/backend { User }
import ./model/household { Household }
import ./state { State }

// Someone whom a household lets in at this moment. Only this module can make one.
pub check Viewer {
  pub readonly id: Text,
  pub readonly household_id: Text,
  pub readonly household: Household,
  pub readonly now: LocalTime,
}

fn find_viewer(db: State, user: User, now: Moment, household_id: Str) -> Viewer? {
  home = try db.households.get(household_id)
  if not home.lets_in(user.id, now) { return none }
  Viewer { id: user.id, household_id, now: home.local_time(now), household: home }
}

// The user as they are in each household that lets them in, oldest first.
pub fn viewers(db: State, user: User, now: Moment) -> List<Viewer> {
  ids = db.households.all_with_key(it => it.member, user.id).keys()
  ids.filter_map(id => find_viewer(db, user, now, id))
}

pub fn Viewer.is_owner(self) -> Bool { @household.is_owner(@id) }

// A pet's past days, two weeks at a time.
import time { Date }
import server/backend { Now, User }
import ../share/days { Found }
import ./access { Viewer }
import ./account
import ./diary { ShownDay, show_found }
import ./model/day { Day }
import ./state { Pet, State }

const days_shown = 14

pub data Entry { key date: Date, day: Found<ShownDay> }

// What one person has given. `treat_worth` is what their treats add up to.
pub data Tally { key id: Text, name: Text, meals: Int = 0, treats: Int = 0, treat_worth: Int = 0 }

// The oldest entry comes first. `earlier` and `later` are what to pass as `until` for more.
pub data History {
  pet_id: Text,
  entries: List<Entry>,
  tallies: List<Tally>,
  earlier: Date?,
  later: Date?,
}

// With no `pet_id`, this is for the user's first pet, or none if they have none.
export query fortnight(user: User, db: State, now: Now, pet_id: Text?, until: Date?) -> History? {
  claim if succeeds and result is some(shown) { access.may_see_pet(db, user.id, now, shown.pet_id) }

  id = pet_id else try first_pet(db, user, now)
  (viewer, pet) = access.pet(db, user, now, id)
  (began, today) = (first_date(db, id, pet), viewer.now.date)
  last = min(max(until else today, began), today)
  first = min(max(last.plus_days(1 - days_shown) else last, began), last)

  var entries = List<Entry>(), tallies = Map<Text, Tally>()
  for date in first.through(last) {
    found = viewer.day(db, id, pet, date)
    entries.push(Entry { date, day: show_found(db, viewer, date, found) })
    if found is :logged(day) { count_deeds(db, day, edit tallies) }
  }

  History {
    pet_id: id,
    entries,
    tallies: tallies.values().sorted_by(tally => (-tally.meals, -tally.treats)),
    earlier: if first > began { first.plus_days(-1) } else { none },
    later: if last < today { last.plus_days(days_shown) } else { none },
  }
}

fn first_pet(db: State, user: User, now: Moment) -> Text? {
  access.viewers(db, user, now).flat_map(viewer => viewer.pets(db)).first()?.0
}

// A day can be earlier than the one that the pet was added on, if the clock was then moved back.
fn first_date(db: State, id: Str, pet: Pet) -> Date {
  (_, saved) = db.days.all().under(id).limit(1).keys().first() else return pet.added_on
  min(saved, pet.added_on)
}

fn count_deeds(db: State, day: Day, edit tallies: Map<Text, Tally>) {
  for meal in day.meals {
    :fed(stamp) = meal.status else continue
    tallies.get_or_insert(stamp.user_id, Tally(db, stamp.user_id)).meals += 1
  }

  for treat in day.treats {
    edit tally = tallies.get_or_insert(treat.stamp.user_id, Tally(db, treat.stamp.user_id))
    tally.treats += 1
    tally.treat_worth += treat.worth
  }
}

fn Tally.new(db: State, id: Str) -> Tally { Tally { id, name: account.name_of(db, id) } }

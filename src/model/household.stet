// A household: the people who share some pets, and the clock that its days go by.
import tzdata
import zone { LocalTime }
import ../../share/names { Name }
import ../../share/places { Place }

pub data Household {
  name: Name,
  time_zone: Text,
  members: Map<Text, Place>,  // by user id
} where members.any((_, place) => place.role is :owner)

// What the kitchen clock and calendar show, wherever the person who's asking is.
pub fn Household.local_time(self, now: Moment) -> LocalTime {
  clock = tzdata.load(@time_zone) else panic("a time zone is checked before it's saved")
  clock.to_local(now)
}

pub fn Household.is_owner(self, user_id: Str) -> Bool { @members.get(user_id)?.role == :owner }

// A sitter stays listed after their last day, so that an owner can have them back.
pub fn Household.lets_in(self, user_id: Str, now: Moment) -> Bool {
  @members.get(user_id) is some(place) and not place.has_ended(@local_time(now).date)
}

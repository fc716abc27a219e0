// A household: the people who share some pets, and the clock that its days go by.
import tzdata
import zone { LocalTime, Zone }
import ../../share/names { Name }
import ../../share/places { Place }

pub data Invitation { label: Name, place: Place, invited_by: Text, expires: Moment }

pub data Household {
  name: Name,
  time_zone: Text,
  members: Map<Text, Place>,                   // by user id
  invitations: Map<Text, Invitation> = Map(),  // by the code in their link
} where members.any((_, place) => place.role is :owner)

// This parses the zone, so keep the result if there are many times to convert.
pub fn Household.clock(self) -> Zone {
  tzdata.load(@time_zone) else panic("a time zone is checked before it's saved")
}

// What the kitchen clock and calendar show, wherever the person who's asking is.
pub fn Household.local_time(self, now: Moment) -> LocalTime { @clock().to_local(now) }

pub fn Household.is_owner(self, user_id: Str) -> Bool {
  claim result == (@members.get(user_id) is some(theirs) and theirs.role is :owner)

  @members.get(user_id)?.role == :owner
}

// A sitter stays listed after their last day, so that an owner can have them back.
pub fn Household.lets_in(self, user_id: Str, now: Moment) -> Bool {
  // The rules and the code both call this, so only this claim would notice a mistake in it.
  claim result
    == (@members.get(user_id) is some(theirs) and match theirs.last_day {
      some(last_day) => @local_time(now).date <= last_day
      none => theirs.role is not :sitter
    })

  @members.get(user_id) is some(place) and not place.has_ended(@local_time(now).date)
}

pub fn Household.honors(self, invitation: Invitation, now: Moment) -> Bool {
  now < invitation.expires and not invitation.place.has_ended(@local_time(now).date)
}

// Whether all that this person has done is leave, or use up an invitation to take the place that it
// offered.
pub fn is_own_move(before: Household, after: Household, user_id: Str, now: Moment) -> Bool {
  is_rest_unchanged = after.name == before.name
    and after.time_zone == before.time_zone
    and before.members.all((id, _) => id == user_id or after.members.has(id))
    and after.members.all((id, place) => id == user_id or before.members.get(id) == place)
    and after.invitations.all((code, kept) => before.invitations.get(code) == kept)

  taken = after.members.get(user_id) else return is_rest_unchanged
  is_rest_unchanged and before.invitations.any((code, used) => {
    used.place == taken and now < used.expires and not after.invitations.has(code)
  })
}

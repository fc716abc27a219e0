// The place that someone has in a household.
import time

pub table Role | title: Str | duties: Str {
  family       | "Family"   | "Feeds meals and logs treats"
  sitter       | "Sitter"   | "Feeds and logs treats until their last day"
  owner        | "Owner"    | "Also sets up the pets and invites people"
}

pub data Place { role: Role, last_day: time.Date? = none }
  where (role is :sitter) == (last_day is not none), "Give a sitter a last day."

pub fn Place.has_ended(self, today: time.Date) -> Bool {
  @last_day is some(last_day) and last_day < today
}

// Amounts of food. They're all counted in eighths of a scoop, so that a small treat can count for
// less than the quarter scoop that meals are measured in.

pub const quarter = 2
pub const scoop = 8
pub const max_allowance = 20 * scoop

pub type Amount = Int where 0 <= it <= max_allowance
pub type Portion = Int where 0 <= it <= max_allowance and it % quarter == 0

// The first portion, when `amount` is spread over some meals. It's rounded up, so that odd quarters
// go to the earlier meals.
pub fn first_share(amount: Amount, meals: Int) -> Portion {
  require meals >= 1
  claim result <= amount
  claim (result - quarter) * meals < amount - amount % quarter <= result * meals

  (amount / quarter).ceil_div(meals) * quarter
}

// The same for any of those meals, counting from 0.
pub fn nth_share(amount: Amount, meals: Int, index: Int) -> Portion {
  require 0 <= index < meals

  quarters = amount / quarter
  (quarters / meals + if index < quarters % meals { 1 } else { 0 }) * quarter
}

// Writes an amount as a cook would, as in "1¾".
pub fn figure(eighths: Int) -> Text {
  (whole, part) = (eighths / scoop, fraction(eighths % scoop))
  if whole == 0 and not part.is_empty() { part } else { "{whole}{part}" }
}

// The same with its unit, as in "½ scoop" or "1¾ scoops".
pub fn text(eighths: Int) -> Text { "{figure(eighths)} {unit(eighths)}" }

pub fn unit(eighths: Int) -> Str {
  if 0 < eighths <= scoop { "scoop" } else { "scoops" }
}

table fraction(eighths: Int) -> Str {
  1    => "⅛"
  2    => "¼"
  3    => "⅜"
  4    => "½"
  5    => "⅝"
  6    => "¾"
  7    => "⅞"
  else => ""
}

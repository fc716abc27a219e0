// Amounts of food. They're all counted in eighths of a scoop, so that a small treat can count for
// less than the quarter scoop that meals are measured in.

pub const quarter = 2
pub const scoop = 8
pub const max_allowance = 20 * scoop

pub type Amount = Int where 0 <= it <= max_allowance
pub type Portion = Int where 0 <= it <= max_allowance and it % quarter == 0

// The first portion, when `amount` is spread over some meals. It's rounded up, so that odd quarters
// go to the earlier meals.
pub fn first_share(amount: Amount, meals: Int) -> Portion {
  require meals >= 1
  claim result <= amount
  claim (result - quarter) * meals < amount - amount % quarter <= result * meals

  (amount / quarter).ceil_div(meals) * quarter
}

// The same for any of those meals, counting from 0.
pub fn nth_share(amount: Amount, meals: Int, index: Int) -> Portion {
  require 0 <= index < meals

  quarters = amount / quarter
  (quarters / meals + if index < quarters % meals { 1 } else { 0 }) * quarter
}

// What the last `count` of those meals get between them.
pub fn last_shares(amount: Amount, meals: Int, count: Int) -> Int {
  require 0 <= count <= meals, meals >= 1
  claim result == undealt(amount / quarter, meals, meals - count) * quarter
  claim 0 <= result <= amount

  quarters = amount / quarter
  (quarters / meals * count + max(0, quarters % meals - (meals - count))) * quarter
}

// Writes an amount as a cook would, as in "1¾".
pub fn figure(eighths: Int) -> Text {
  (whole, part) = (eighths / scoop, fraction(eighths % scoop))
  if whole == 0 and not part.is_empty() { part } else { "{whole}{part}" }
}

// The same with its unit, as in "½ scoop" or "1¾ scoops".
pub fn text(eighths: Int) -> Text { "{figure(eighths)} {unit(eighths)}" }

pub fn unit(eighths: Int) -> Str {
  if 0 < eighths <= scoop { "scoop" } else { "scoops" }
}

table fraction(eighths: Int) -> Str {
  1    => "⅛"
  2    => "¼"
  3    => "⅜"
  4    => "½"
  5    => "⅝"
  6    => "¾"
  7    => "⅞"
  else => ""
}

// ## For proofs

// How many quarters a meal gets if they're dealt out in turn, and `ahead` meals come before it.
pub spec fn even_part(quarters: Int, sharers: Int, ahead: Int) -> Int {
  if sharers < 1 { return 0 }
  quarters / sharers + if ahead < quarters % sharers { 1 } else { 0 }
}

// How many quarters are left for the rest, once `served` meals have had their even parts.
pub spec fn undealt(quarters: Int, sharers: Int, served: Int) -> Int {
  if sharers < 1 { return 0 }
  quarters / sharers * (sharers - served) + max(0, quarters % sharers - served)
}

pub proof fn deals_in_turn(quarters: Int, count: Int, left: Amount, sharers: Size) {
  require quarters >= 0, 1 <= sharers <= count
  require left / quarter == undealt(quarters, count, count - sharers)
  claim first_share(left, sharers) == even_part(quarters, count, count - sharers) * quarter
  claim (left - first_share(left, sharers)) / quarter
    == undealt(quarters, count, count - sharers + 1)
}

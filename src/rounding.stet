// Rounds an exact quantity to one that a kitchen can measure. Each function takes the quantity as
// the fraction `top / bottom`, so that nothing has been rounded before it gets here. Halfway rounds
// up, and nothing rounds to zero.
import ../share/amount { Amount, Count, cup, quarter_cup, tablespoon, third_cup }

// This has room for the heaviest ingredient at the largest yield.
pub type Term = Int where 1 <= it <= 100_000_000_000

// Whether `chosen` is at least as near to `top / bottom` as `other` is. Of two that are as near, it
// has to be the larger.
pub spec fn is_as_near(chosen: Int, other: Int, top: Int, bottom: Int) -> Bool {
  (ours, theirs) = ((chosen * bottom - top).abs(), (other * bottom - top).abs())
  ours < theirs or (ours == theirs and chosen >= other)
}

pub fn to_pieces(top: Term, bottom: Term) -> Count {
  claim every other: Count { is_as_near(result, other, top, bottom) }
  claim if result > 1 { 2 * (result * bottom - top).abs() <= bottom }

  max(1, (2 * top + bottom) / (2 * bottom))
}

// ## On a scale, in tenths of a gram

pub spec fn is_on_scale(tenths: Int) -> Bool {
  1 <= tenths <= 10
    or (10 < tenths <= 100 and tenths % 5 == 0)
    or (tenths > 100 and tenths % 10 == 0)
}

pub fn to_scale(top: Term, bottom: Term) -> Count {
  claim is_on_scale(result)
  claim every other: Count {
    if is_on_scale(other) { is_as_near(result, other, top, bottom) }
  }

  floor = top / bottom
  step = scale_step(floor)
  below = floor - floor % step
  nearer(below, below + step, top, bottom)
}

fn scale_step(tenths: Int) -> Int {
  if tenths < 10 { 1 } else if tenths < 100 { 5 } else { 10 }
}

// ## In cups and spoons, in eighths of a teaspoon

// The amounts that a cookbook would print. None needs more than two kinds of measure.
pub spec fn is_in_spoons(eighths: Int) -> Bool {
  eighths >= 1
    and (eighths == 1
      or (eighths <= tablespoon and eighths % 2 == 0)
      or (eighths <= quarter_cup and eighths % 4 == 0)
      or (eighths <= 4 * cup and eighths % tablespoon == 0)
      or eighths % quarter_cup == 0
      or eighths % third_cup == 0)
}

pub fn to_spoons(top: Term, bottom: Term) -> Count {
  claim is_in_spoons(result)
  claim every other: Count {
    if is_in_spoons(other) { is_as_near(result, other, top, bottom) }
  }

  floor = top / bottom
  step = spoon_step(floor)
  (by_step, by_thirds) = (floor - floor % step, floor - floor % third_cup)
  nearer(max(by_step, by_thirds), min(by_step + step, by_thirds + third_cup), top, bottom)
}

table spoon_step(eighths: Int) -> Int {
  0..=1      => 1
  2..=23     => 2
  24..=95    => 4
  96..=1_535 => tablespoon
  else       => quarter_cup
}

// Chooses between the two marks on each side of the quantity.
fn nearer(below: Int, above: Int, top: Term, bottom: Term) -> Int {
  proved require 0 <= below <= top / bottom < above
  claim result == above or (result == below and below > 0)
  claim every other: Count {
    if other <= below or other >= above { is_as_near(result, other, top, bottom) }
  }

  if below == 0 or 2 * top >= (below + above) * bottom { above } else { below }
}

// ## The amounts that rounding can give

pub fn can_give(amount: Amount) -> Bool {
  claim result == match amount {
    :weighed(tenths) => is_on_scale(tenths)
    :spooned(eighths) => is_in_spoons(eighths)
    :counted(_) => true
  }

  match amount {
    :weighed(tenths) => tenths % scale_step(tenths) == 0
    :spooned(eighths) => eighths % spoon_step(eighths) == 0 or eighths % third_cup == 0
    :counted(_) => true
  }
}

// The least that's at least `count`, of the same kind as `like`.
pub fn up(count: Count, like: Amount) -> Amount {
  var mark = count
  while not can_give(like.with_count(mark)) { mark += 1 }
  like.with_count(mark)
}

// The most that's at most `count`, of the same kind as `like`.
pub fn down(count: Count, like: Amount) -> Amount {
  var mark = count
  while not can_give(like.with_count(mark)) { mark -= 1 }
  like.with_count(mark)
}

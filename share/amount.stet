// An amount that a cook can measure, and how a cookbook prints it.

pub type Amount =
  | weighed(tenths: Count)   // of a gram
  | spooned(eighths: Count)  // of a teaspoon
  | counted(pieces: Count)

pub type Count = Int where 1 <= it <= 200_000_000_000

// An eighth of a teaspoon is the smallest spoon in a set.
pub const teaspoon = 8
pub const tablespoon = 24
pub const quarter_cup = 96
pub const third_cup = 128
pub const cup = 384

pub fn Amount.count(self) -> Count {
  match self {
    :weighed(count) | :spooned(count) | :counted(count) => count
  }
}

// Another amount of the same kind.
pub fn Amount.with_count(self, count: Count) -> Amount {
  match self {
    :weighed(_) => :weighed(count)
    :spooned(_) => :spooned(count)
    :counted(_) => :counted(count)
  }
}

pub fn Amount.text(self) -> Text {
  match self {
    :weighed(tenths) => grams_text(tenths)
    :spooned(eighths) => spoons_text(eighths)
    :counted(pieces) => pieces.with_commas()
  }
}

pub fn grams_text(tenths: Int) -> Text { "{tenths_text(tenths)} g" }

// Leaves off a trailing ".0".
pub fn tenths_text(tenths: Int) -> Text {
  whole = (tenths / 10).with_commas()
  if tenths % 10 == 0 { whole } else { "{whole}.{tenths % 10}" }
}

// What each kind of measure holds, in eighths of a teaspoon.
pub data Scoops { in_cups: Int, in_tablespoons: Int, in_teaspoons: Int }

pub fn scoops_for(eighths: Count) -> Scoops {
  claim result.in_cups + result.in_tablespoons + result.in_teaspoons == eighths

  // That's quarters or thirds of a cup, up to three whole tablespoons, and under three teaspoons.
  claim result.in_cups >= 0 and (result.in_cups * 4 % cup == 0 or result.in_cups * 3 % cup == 0)
  claim 0 <= result.in_tablespoons <= 3 * tablespoon and result.in_tablespoons % tablespoon == 0
  claim 0 <= result.in_teaspoons < 3 * teaspoon

  in_cups = if eighths % third_cup == 0 { eighths } else { eighths - eighths % quarter_cup }
  rest = eighths - in_cups
  Scoops { in_cups, in_tablespoons: rest - rest % tablespoon, in_teaspoons: rest % tablespoon }
}

fn spoons_text(eighths: Count) -> Text {
  Scoops { in_cups, in_tablespoons, in_teaspoons } = scoops_for(eighths)
  var parts = List<Text>()
  if in_cups > 0 {
    parts.push("{mixed_number(in_cups, cup)} {if in_cups > cup { "cups" } else { "cup" }}")
  }

  if in_tablespoons > 0 { parts.push("{in_tablespoons / tablespoon} tbsp") }
  if in_teaspoons > 0 { parts.push("{mixed_number(in_teaspoons, teaspoon)} tsp") }
  parts.join(" + ")
}

fn mixed_number(eighths: Int, measure: Int) -> Text {
  // The fraction is exact, so printing doesn't round the amount a second time.
  proved require measure > 0 and eighths % measure * 24 % measure == 0

  part = fraction(eighths % measure * 24 / measure)
  if eighths < measure { part } else { "{(eighths / measure).with_commas()}{part}" }
}

table fraction(twenty_fourths: Int) -> Str {
  0    => ""
  3    => "⅛"
  6    => "¼"
  8    => "⅓"
  9    => "⅜"
  12   => "½"
  15   => "⅝"
  16   => "⅔"
  18   => "¾"
  21   => "⅞"
  else => panic("teaspoons come in eighths, and cups in quarters and thirds")
}

// An amount as an author enters it in a form.
import ./amount { Amount, Count, cup, scoops_for, tenths_text }
import ./recipe { Tenths }

// `number` is the grams, the pieces or the whole cups. The rest are chosen from lists, and are in
// eighths of a teaspoon.
pub data TypedAmount {
  number: Text,
  in_part_cup: Int = 0,
  in_tablespoons: Int = 0,
  in_teaspoons: Int = 0,
}

pub fn TypedAmount.new(amount: Amount) -> TypedAmount {
  match amount {
    :weighed(tenths) => TypedAmount { number: tenths_text(tenths).replace(",", "") }
    :counted(pieces) => TypedAmount { number: "{pieces}" }
    :spooned(eighths) => {
      scoops = scoops_for(eighths)
      TypedAmount {
        number: "{scoops.in_cups / cup}",
        in_part_cup: scoops.in_cups % cup,
        in_tablespoons: scoops.in_tablespoons,
        in_teaspoons: scoops.in_teaspoons,
      }
    }
  }
}

// Reads it as an amount of the same kind as `like`. Nothing is rounded.
pub fn TypedAmount.read_as(self, like: Amount) -> Amount? {
  number = @number.trim()
  count = match like {
    :weighed(_) => (try Tenths.read(with_point(number))).units
    :counted(_) => try number.parse_digits(10)
    :spooned(_) => {
      cups = if number.is_empty() { 0 } else { try number.parse_digits(10) }
      try (try cups.checked_mul(cup)).checked_add(@in_part_cup + @in_tablespoons + @in_teaspoons)
    }
  }

  like.with_count(try Count.of(count))
}

// Some phones only have a comma for "2,5", and the desk prints "1,250 g".
fn with_point(number: Str) -> Text {
  (_, after) = number.cut_last(',')
  number.replace(",", if after?.size == 3 { "" } else { "." })
}

// How to write an amount that couldn't be read.
pub table advice(like: Amount) -> Str {
  :weighed(_) => "in grams, such as 12 or 2.5"
  :counted(_) => "as a whole number, from 1 up"
  :spooned(_) => "in whole cups, and choose any part of a cup and any spoons"
}

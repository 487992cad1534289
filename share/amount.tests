expect Amount.weighed(12_500).text() == "1,250 g" and Amount.weighed(5).text() == "0.5 g"
expect Amount.counted(3).text() == "3"

test "cups and spoons are printed as a cookbook would" {
  (eighths, printed) = each(
    (1, "⅛ tsp"),
    (14, "1¾ tsp"),
    (24, "1 tbsp"),
    (60, "2 tbsp + 1½ tsp"),
    (96, "¼ cup"),
    (128, "⅓ cup"),
    (384, "1 cup"),
    (408, "1 cup + 1 tbsp"),
    (640, "1⅔ cups"),
    (1_104, "2¾ cups + 2 tbsp"),
  )

  expect Amount.spooned(eighths).text() == printed
}

// Adds up a printed amount as a cook would, in eighths of a teaspoon.
pub fn measure_out(printed: Str) -> Int {
  fractions = [
    ("⅛", 1, 8), ("¼", 1, 4), ("⅓", 1, 3), ("⅜", 3, 8), ("½", 1, 2), ("⅝", 5, 8), ("⅔", 2, 3),
    ("¾", 3, 4), ("⅞", 7, 8),
  ]
  var total = 0
  for part in printed.split_text(" + ") {
    (number, unit) = part.cut(' ')
    size = if unit == "tsp" { 8 } else if unit == "tbsp" { 24 } else { 384 }
    var whole = Text(number)
    for (sign, top, bottom) in fractions {
      if number.ends_with(sign) {
        total += size * top / bottom
        whole = number.replace(sign, "")
      }
    }

    if not whole.is_empty() { total += size * (whole.to_int() else panic("not a number")) }
  }

  total
}

fn read_back(printed: Str) -> Amount {
  text = printed.replace(",", "")
  if text.to_int() is some(pieces) { return :counted(pieces) }
  number = text.strip_suffix(" g") else return :spooned(measure_out(text))
  (whole, tenth) = number.cut('.')
  :weighed("{whole}{tenth else "0"}".to_int() else panic("not a weight"))
}

test "what's printed adds up to the amount that was checked" {
  for count in 1..=5_000 {
    for amount in [Amount.spooned(count), :weighed(count), :counted(count)] {
      expect read_back(amount.text()) == amount
    }
  }
}

// So two different amounts are never printed alike.
test "an amount of any size reads back as itself" (amount: Amount) {
  expect read_back(amount.text()) == amount
}

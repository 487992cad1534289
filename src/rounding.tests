import ../share/amount { Amount }

expect to_pieces(3, 2) == 2 and to_pieces(149, 100) == 1 and to_pieces(1, 100) == 1
expect to_scale(1, 100) == 1 and to_scale(7, 1) == 7
expect to_scale(72, 1) == 70 and to_scale(145, 2) == 75
expect to_scale(1_234, 1) == 1_230 and to_scale(1_235, 1) == 1_240

fn in_cups(grams: Term, grams_per_cup: Term) -> Text {
  Amount.spooned(to_spoons(grams * 384, grams_per_cup)).text()
}

test "weights become the nearest cups and spoons" {
  expect in_cups(200, 120) == "1⅔ cups"
  expect in_cups(350, 237) == "1½ cups"  // 1.477 cups
  expect in_cups(135, 120) == "1 cup + 2 tbsp"
  expect in_cups(10, 288) == "1¾ tsp"          // 1.67 teaspoons
  expect in_cups(30, 227) == "2 tbsp + ½ tsp"  // 6.34 teaspoons
  expect in_cups(1, 1_000) == "⅛ tsp"
  expect in_cups(530, 120) == "4½ cups"  // 4.417 cups, which is halfway from 4⅓
}

test "no amount needs more than two kinds of measure" (top: Term, bottom: u8) {
  expect Amount.spooned(to_spoons(top, Int(bottom) + 1)).text().split('+').list().size <= 2
}

test "an amount that's left as it was shown reads back as itself" (amount: Amount) {
  expect TypedAmount(amount).read_as(amount) == amount
}

fn read_number(number: Text, like: Amount) -> Amount? { TypedAmount { number }.read_as(like) }

test read_number {
  " 148 ", :weighed(1)               => some(:weighed(1_480))
  "6.5", :weighed(1)                 => some(:weighed(65))
  "6,5", :weighed(1)                 => some(:weighed(65))
  "1,250", :weighed(1)               => some(:weighed(12_500))
  "6.54", :weighed(1)                => none
  "0", :weighed(1)                   => none
  "-3", :weighed(1)                  => none
  "", :weighed(1)                    => none
  "2.5", :counted(1)                 => none
  "2½", :counted(1)                  => none
  "1.5", :spooned(1)                 => none
  "", :spooned(1)                    => none
  "9000000000000000000", :spooned(1) => none
}

test "cups and spoons are added up, and the cups may be left blank" {
  spoons = TypedAmount { number: "", in_tablespoons: 72, in_teaspoons: 16 }
  expect spoons.read_as(:spooned(1))?.text() == "3 tbsp + 2 tsp"

  cups = TypedAmount { number: "2", in_part_cup: 288, in_tablespoons: 24 }
  expect cups.read_as(:spooned(1))?.text() == "2¾ cups + 1 tbsp"
}

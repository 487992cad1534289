import ../share/recipe { Ingredient, pancakes }
import ./card { card_of }

const half_batch = Version { makes: 5, measure: :grams }

// 125 g of milk in place of 150 g, for 5 pancakes in grams.
pub fn less_milk() -> Adjustment {
  Adjustment {
    version: half_batch,
    ingredient_id: 2,
    rounded: :weighed(1_500),
    amount: :weighed(1_250),
  }
}

test "an adjustment changes one line of one version" {
  card = card_with(pancakes(), half_batch, [less_milk()])
  expect card.printed().map(it => it.amount) == ["100 g", "125 g", "2", "1.5 g"]
  expect card.lines.map(it => it.rounded().text()) == ["100 g", "150 g", "2", "1.5 g"]

  other = each(card_of(5, :cups), card_of(10, :grams))
  expect card_with(pancakes(), other.version, [less_milk()]) == other
}

test is_allowed {
  :weighed(870), :weighed(1_730)   => true
  :weighed(860), :weighed(1_730)   => false
  :weighed(860), :weighed(1_720)   => true
  :weighed(3_460), :weighed(1_730) => true
  :weighed(3_470), :weighed(1_730) => false
  :weighed(1_485), :weighed(1_730) => false
  :weighed(95), :weighed(120)      => true
  :weighed(105), :weighed(90)      => false
  :spooned(104), :spooned(92)      => false
  :spooned(128), :spooned(92)      => true
  :counted(1), :counted(2)         => true
  :counted(1), :counted(3)         => false
  :weighed(2), :counted(2)         => false
  :spooned(120), :weighed(120)     => false
}

test "a refusal gives amounts that can be measured" {
  milk = card_of(5, :cups).lines[1]
  expect refusal(:spooned(each(96, 481)), milk)
    == "Milk has to be from half to double its rounded amount, so from ¼ cup + 1 tbsp to 1¼ cups."
  expect refusal(:spooned(136), milk)
    == "Rounding never gives ¼ cup + 1 tbsp + 2 tsp of Milk. The nearest that it gives are ⅓ cup and ¼ cup + 2 tbsp."
}

fn is_alike_after(change: fn(edit Recipe)) -> Bool {
  var recipe = pancakes()
  change(edit recipe)
  rounds_alike(pancakes(), recipe, half_batch)
}

test "a version rounds alike until its ingredients or its rounded amounts change" {
  expect is_alike_after(it => it.ingredients.reverse())
  expect is_alike_after(it => it.ingredients[0].name = " FLOUR")
  expect is_alike_after(it => it.ingredients[0].grams = 200.9)
  expect is_alike_after(it => it.ingredients[0].grams_per_unit = 150)

  sugar = Ingredient { id: 5, name: "Sugar", grams: 20, unit: :cup, grams_per_unit: 200 }
  expect not is_alike_after(it => it.ingredients[0].grams = 201)
  expect not is_alike_after(it => it.ingredients.push(sugar))
  expect not is_alike_after(it => it.ingredients.truncate(3))
  expect not is_alike_after(it => it.ingredients[3].name = "Sea salt")
  expect not is_alike_after(it => it.ingredients[3].id = 9)
}

// The usual weights of common ingredients, which the editor suggests. An author can overrule them.
import ./recipe { Grams, Unit, is_same_name }

pub table Staple    | label: Str            | unit: Unit | grams_per_unit: Grams {
  flour             | "All-purpose flour"   | :cup       | 120
  bread_flour       | "Bread flour"         | :cup       | 125
  whole_wheat_flour | "Whole wheat flour"   | :cup       | 113
  almond_flour      | "Almond flour"        | :cup       | 96
  cornmeal          | "Cornmeal"            | :cup       | 138
  cornstarch        | "Cornstarch"          | :cup       | 112
  oats              | "Rolled oats"         | :cup       | 89
  rice              | "Long-grain rice"     | :cup       | 185
  cocoa             | "Cocoa powder"        | :cup       | 84
  sugar             | "Granulated sugar"    | :cup       | 200
  brown_sugar       | "Brown sugar, packed" | :cup       | 213
  powdered_sugar    | "Powdered sugar"      | :cup       | 113
  honey             | "Honey"               | :cup       | 336
  maple_syrup       | "Maple syrup"         | :cup       | 312
  butter            | "Butter"              | :cup       | 227
  olive_oil         | "Olive oil"           | :cup       | 216
  vegetable_oil     | "Vegetable oil"       | :cup       | 218
  water             | "Water"               | :cup       | 237
  milk              | "Whole milk"          | :cup       | 244
  buttermilk        | "Buttermilk"          | :cup       | 242
  cream             | "Heavy cream"         | :cup       | 238
  yogurt            | "Plain yogurt"        | :cup       | 245
  eggs              | "Large eggs"          | :piece     | 50
  yolks             | "Large egg yolks"     | :piece     | 18
  whites            | "Large egg whites"    | :piece     | 32
  bananas           | "Ripe bananas"        | :piece     | 115
  blueberries       | "Blueberries"         | :cup       | 150
  chocolate         | "Chocolate chips"     | :cup       | 170
  walnuts           | "Chopped walnuts"     | :cup       | 113
  salt              | "Fine salt"           | :cup       | 288
  baking_powder     | "Baking powder"       | :cup       | 192
  baking_soda       | "Baking soda"         | :cup       | 288
  yeast             | "Instant yeast"       | :cup       | 144
  vanilla           | "Vanilla extract"     | :cup       | 208
  cinnamon          | "Ground cinnamon"     | :cup       | 125
}

// Returns the usual weight if this is a staple, and the author's is more than a quarter from it.
pub fn usual_weight_if_far(name: Str, unit: Unit, grams_per_unit: Grams) -> Grams? {
  staple = try Staple.all.first_where(it => it.unit == unit and is_same_name(it.label, name))
  usual = staple.grams_per_unit
  if (grams_per_unit.units - usual.units).abs() * 4 > usual.units { usual } else { none }
}

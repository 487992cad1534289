// Three recipes for trying out a new desk. They come with no tests, since nobody has cooked them.
import ../share/pantry { Staple }
import ../share/recipe { Grams, Ingredient, Ratio, Recipe, Tolerance }

pub fn all() -> List<Recipe> { [muffins(), rolls(), custards()] }

fn muffins() -> Recipe {
  Recipe {
    title: "Blueberry buttermilk muffins",
    headnote: "Tall, tender and crowded with fruit. Frozen berries work too, straight from the freezer.",
    makes: 12,
    singular: "muffin",
    plural: "muffins",
    ingredients: [
      of(:flour, 310), of(:sugar, 160), of(:baking_powder, 12), of(:salt, 3), of(:buttermilk, 230),
      of(:eggs, 100), of(:butter, 110), of(:blueberries, 225),
    ],
    ratios: [
      ratio(1, [:flour], [:buttermilk, :eggs], 4),
      ratio(2, [:flour], [:baking_powder], 8),
      ratio(3, [:sugar], [:butter], 5),
    ],
    method: """
      Heat the oven to 200°C (400°F), and line a muffin tin. Melt the butter and let it cool.
      Whisk the flour, sugar, baking powder and salt in a large bowl.
      Beat the buttermilk, eggs and butter together. Fold them into the flour until just a few streaks are left, and then fold in the berries.
      Fill the cases to the top, and bake for 20 to 22 minutes, until they spring back.
      """,
  }
}

fn rolls() -> Recipe {
  Recipe {
    title: "Overnight crusty rolls",
    headnote: "No kneading, and a night in the fridge does the work. The dough should feel too wet.",
    makes: 8,
    singular: "roll",
    plural: "rolls",
    ingredients: [
      of(:bread_flour, 400), of(:whole_wheat_flour, 100), of(:water, 365), of(:salt, 10),
      of(:yeast, 2),
    ],
    ratios: [
      ratio(1, [:bread_flour, :whole_wheat_flour], [:water], 2),
      ratio(2, [:bread_flour, :whole_wheat_flour], [:salt], 6),
    ],
    method: """
      Stir everything together until no dry flour is left. Cover it, and leave it for two hours.
      Fold the dough over itself a few times, and chill it overnight.
      Cut it into equal pieces on a floured counter, and rest them for 45 minutes.
      Bake at 240°C (465°F) for 18 minutes, with a tray of hot water below.
      """,
  }
}

fn custards() -> Recipe {
  Recipe {
    title: "Vanilla pots de crème",
    headnote: "Barely set, and best made a day ahead. One yolk more or less makes all the difference.",
    makes: 6,
    singular: "pot",
    plural: "pots",
    ingredients: [of(:cream, 360), of(:milk, 120), of(:yolks, 90), of(:sugar, 65), of(:vanilla, 8)],
    ratios: [ratio(1, [:cream, :milk], [:yolks], 6), ratio(2, [:cream, :milk], [:sugar], 10)],
    method: """
      Warm the cream and the milk until they steam.
      Whisk the yolks with the sugar, pour in the cream slowly, and add the vanilla.
      Strain it into pots, and bake them in a water bath at 150°C (300°F) for 35 minutes.
      Chill them for at least four hours.
      """,
  }
}

fn of(staple: Staple, grams: Grams) -> Ingredient {
  Ingredient {
    id: Int(staple),
    name: staple.label,
    grams,
    unit: staple.unit,
    grams_per_unit: staple.grams_per_unit,
  }
}

fn ratio(id: Int, first: [Staple], second: [Staple], tolerance: Tolerance) -> Ratio {
  Ratio { id, first: first.map(it => Int(it)), second: second.map(it => Int(it)), tolerance }
}

// A recipe as its author writes it. A form shows the message that follows each `where`.
import unicode

pub type Tenths = Decimal(1)

pub type Grams = Tenths where 0.1 <= it <= 20_000, "Enter 0.1 to 20,000 grams."
pub type Tolerance = Tenths where 0 <= it <= 50, "Enter 0 to 50 percent."
pub type Yield = Int where 1 <= it <= 500, "Enter a whole number from 1 to 500."

pub type Name = Text
  where not it.is_blank() and it.char_count() <= 80, "Enter a name of up to 80 characters."

pub type Prose = Text where it.char_count() <= 8_000, "Keep this to 8,000 characters."

// How a cook without a scale measures an ingredient. A piece, such as an egg, can't be divided.
pub type Unit = cup | piece

pub data Ingredient { key id: Int, name: Name, grams: Grams, unit: Unit, grams_per_unit: Grams }

// The total weight of the `first` ingredients against that of the `second`, by their ids.
pub data Ratio { key id: Int, first: List<Int>, second: List<Int>, tolerance: Tolerance = 5 }

pub data Recipe {
  title: Name,
  headnote: Prose = "",
  makes: Yield,
  singular: Name,  // what it makes, such as "loaf"
  plural: Name,
  ingredients: List<Ingredient>,
  ratios: List<Ratio>,
  method: Prose = "",  // a step on each line
}

pub const max_ingredients = 40
pub const max_ratios = 12

pub fn Recipe.yield_text(self, makes: Yield) -> Text { makes.with_noun(@singular, @plural) }

// Capitals, and spaces at either end, don't make another name.
pub spec fn names_match(a: Str, b: Str) -> Bool { unicode.name_key(a) == unicode.name_key(b) }

pub fn is_same_name(a: Str, b: Str) -> Bool {
  claim result == names_match(a, b)

  a == b or unicode.name_key(a) == unicode.name_key(b)
}

// Its ingredients can be told apart, and it has a ratio, or else one test would release everything.
pub spec fn Recipe.is_sound(self) -> Bool {
  opaque
  are_distinct = every at, later in @ingredients {
    every earlier in @ingredients[..at] {
      earlier.id != later.id and not names_match(earlier.name, later.name)
    }
  }

  ratios_fit = every at, ratio in @ratios {
    ratio.fits(@ingredients) and every earlier in @ratios[..at] { earlier.id != ratio.id }
  }

  2 <= @ingredients.size <= 40 and 1 <= @ratios.size <= 12 and are_distinct and ratios_fit
}

spec fn Ratio.fits(self, ingredients: [Ingredient]) -> Bool {
  ids = @first + @second
  @first.size > 0 and @second.size > 0 and every at, id in ids {
    not ids[..at].has(id) and any ingredient in ingredients { ingredient.id == id }
  }
}

// Says what's wrong with the way that the recipe's parts fit together, if anything is.
pub fn Recipe.problem(self) -> Text? {
  claim (result is none) == @is_sound()

  if not (2 <= @ingredients.size <= max_ingredients) {
    return "A recipe needs 2 to {max_ingredients} ingredients."
  }

  if not (1 <= @ratios.size <= max_ratios) {
    return "Mark 1 to {max_ratios} ratios, so that versions can be compared with a test."
  }

  for at, ingredient in @ingredients {
    is_repeated = @ingredients[..at].any(earlier => {
      earlier.id == ingredient.id or is_same_name(earlier.name, ingredient.name)
    })

    if is_repeated {
      return "{ingredient.name} is listed twice. Give each its own name."
    }
  }

  for at, ratio in @ratios {
    if @ratios[..at].any(earlier => earlier.id == ratio.id) {
      return "Ratio {at + 1} is listed twice."
    }

    if ratio.problem(@ingredients) is some(problem) { return "Ratio {at + 1} {problem}." }
  }

  none
}

fn Ratio.problem(self, ingredients: [Ingredient]) -> Str? {
  claim (result is none) == @fits(ingredients)

  if @first.is_empty() or @second.is_empty() { return "needs an ingredient on each side" }
  ids = @first + @second
  if not ids.all(id => ingredients.any(ingredient => ingredient.id == id)) {
    return "has an ingredient that isn't in the recipe"
  }

  if Set.of(ids).size < ids.size { return "has the same ingredient twice" }
  none
}

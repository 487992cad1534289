// A version is a recipe at one yield, in one way of measuring.
import ./recipe { Recipe, Yield }

pub type Measure = grams | cups

pub data Version { makes: Yield, measure: Measure }

// Such as "12 muffins in cups".
pub fn Version.text(self, recipe: Recipe) -> Text {
  "{recipe.yield_text(@makes)} in {@measure.name}"
}

pub fn Version.in_other_measure(self) -> Version {
  Version { makes: @makes, measure: if @measure is :grams { :cups } else { :grams } }
}

// What a tester says about a version that they've cooked.
pub type Outcome = worked | failed

// Where a version stands. Readers get the first two.
pub table Status | label: Str {
  tested         | "Tested"
  covered        | "Covered"
  needs_test     | "Needs a test"
  failed         | "Failed"
}

pub fn Status.is_released(self) -> Bool { self is :tested | :covered }

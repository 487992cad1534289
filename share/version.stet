// A version is a recipe at one yield, in one way of measuring.
import ./recipe { Yield }

pub type Measure = grams | cups

pub data Version { makes: Yield, measure: Measure }

// What a tester says about a version that they've cooked.
pub type Outcome = worked | failed

// Where a version stands. Readers get the first two.
pub table Status | label: Str {
  tested         | "Tested"
  covered        | "Covered"
  needs_test     | "Needs a test"
  failed         | "Failed"
}

pub fn Status.is_released(self) -> Bool { self is :tested | :covered }

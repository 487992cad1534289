// A version is a recipe at one yield, in one way of measuring.
import ./recipe { Yield }

pub type Measure = grams | cups

pub data Version { makes: Yield, measure: Measure }

// What a tester says about a version that they've cooked.
pub type Outcome = worked | failed

// How a drift, in tenths of a percent, is printed.
import ./amount { tenths_text }

pub fn signed(tenths: Int) -> Text {
  if tenths >= 10_000 { return "over +999%" }
  sign = if tenths > 0 { "+" } else if tenths < 0 { "−" } else { "" }
  "{sign}{tenths_text(tenths.abs())}%"
}

expect signed(0) == "0%" and signed(50) == "+5%" and signed(-3) == "−0.3%"
expect signed(10_000) == "over +999%"

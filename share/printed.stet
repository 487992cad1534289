// A line as a cook reads it, and what follows it in brackets in the cookbook.

// All that a cook is shown of a line.
pub data Printed { name: Text, amount: Text }

pub fn amount_named(lines: [Printed], name: Str) -> Text? {
  lines.first_where(line => line.name == name)?.amount
}

// `others` are the same yield's lines in the other measure. Returns none if the two read the same.
pub fn Printed.in_brackets(self, others: [Printed]) -> Text? {
  // Whatever the lists are, nobody is given a conversion, or another ingredient's amount.
  claim if result is some(amount) { others.has(Printed { name: @name, amount }) }

  other = try amount_named(others, @name)
  if other == @amount { none } else { other }
}

// Reads and ticks the list of ingredients that a tab shows, in the cookbook or on a test's sheet.
import test_tabs { BrowserTab, css }
import ./cast { position_of }

pub const has_changed = "The author has changed these ingredients since you first saw them."

pub fn names(tab: BrowserTab) -> List<Text> { tab.texts(css(".ingredients .name")) }

// Each has its brackets, as in "110 g (½ cup)".
pub fn amounts(tab: BrowserTab) -> List<Text> { tab.texts(css(".ingredients .amount")) }

pub fn amount_of(tab: BrowserTab, food: Str) -> Text { amounts(tab)[position_of(food, names(tab))] }

// Just the chosen measure.
pub fn bold_amounts(tab: BrowserTab) -> List<Text> { tab.texts(css(".ingredients b")) }

// Just the other measure, or none if the list has no brackets. If it has some, an amount without
// them is the same in both.
pub fn other_amounts(tab: BrowserTab) -> List<Text>? {
  whole = amounts(tab)
  if whole == bold_amounts(tab) { return none }
  whole.map(it => Text(it.cut('(').1?.strip_suffix(")") else it))
}

// Such as "Flour 200 g", in the chosen measure.
pub fn ingredients(tab: BrowserTab) -> List<Text> {
  var lines = bold_amounts(tab)
  for at, name in names(tab) { lines[at] = "{name} {lines[at]}" }
  lines
}

fn tick_box(tab: BrowserTab, food: Str) -> Text {
  css(".ingredients li:nth-child({position_of(food, names(tab)) + 1}) input")
}

pub fn tick(tab: BrowserTab, foods: [Str]) {
  for food in foods { tab.click(tick_box(tab, food)) }
}

// The names of the lines that are ticked, from the top.
pub fn ticked(tab: BrowserTab) -> List<Text> {
  tab.texts(css(".ingredients label:has(input:checked) .name"))
}

// The other measure, in brackets after each amount in the cookbook.
import test_tabs { BrowserTab, css }
import server/scenarios { becomes_true, wait }
import ../share/amount { Amount }
import ../share/recipe { Ingredient, Recipe, Yield, pancakes }
import ../share/version { Measure, Outcome }
import ./account { joined }
import ./cast { Cast, grams, tested_muffins }
import ./ingredient_list { amount_of, amounts, bold_amounts, has_changed, names, tick, ticked }
import ./main { play }

with scenarios, test_tabs

const one_measure =
  "Follow one measure all the way through. The two aren't exact conversions of each other."

const level_cups = "These are level US cups and spoons."

fn open_as_reader(cast: Cast, makes: Yield, measure: Measure) -> BrowserTab {
  joined("rae").open_tab("/recipes/{cast.id}?makes={makes}&measure={measure.name}")
}

fn notes(tab: BrowserTab) -> List<Text> { tab.texts(css(".hint")) }

test "each amount is followed by the other measure's, unless the two read the same" {
  play(() => {
    tab = open_as_reader(tested_muffins(), 12, :grams)
    expect amounts(tab) == [
      "310 g (2½ cups + 1 tbsp)", "160 g (¾ cup + 1 tbsp)", "12 g (1 tbsp)", "3 g (½ tsp)",
      "230 g (¾ cup + 3 tbsp)", "2", "110 g (½ cup)", "225 g (1½ cups)",
    ]

    expect bold_amounts(tab)[0] == "310 g" and notes(tab) == [one_measure, level_cups]

    tab.click("Cups")
    expect amounts(tab) == [
      "2½ cups + 1 tbsp (310 g)", "¾ cup + 1 tbsp (160 g)", "1 tbsp (12 g)", "½ tsp (3 g)",
      "¾ cup + 3 tbsp (230 g)", "2", "½ cup (110 g)", "1½ cups (225 g)",
    ]

    expect bold_amounts(tab)[0] == "2½ cups + 1 tbsp" and notes(tab) == [one_measure, level_cups]
  })
}

test "the printed page has the brackets and both notes" {
  set_time_limit(2m)  // Print styles need a real browser.
  play(() => {
    tab = open_as_reader(tested_muffins(), 12, :grams)
    on_screen = amounts(tab)
    tab.set_printing(true)
    expect not tab.is_visible("Cups")
    expect amounts(tab) == on_screen and on_screen[6] == "110 g (½ cup)"
    expect notes(tab) == [one_measure, level_cups]
  })
}

test "brackets have the other measure's adjustment, and never a conversion" {
  play(() => {
    cast = tested_muffins()
    desk = cast.ann.open_tab("/desk/{cast.id}?makes=6&measure=cups", browser: "Ann's")
    desk.click("Use that amount")
    expect desk.texts(css(".amounts tbody tr:nth-child(7) td"))[2] == "52 g"
    tab = open_as_reader(cast, 6, :grams)
    expect amount_of(tab, "butter") == "55 g (3 tbsp + 2 tsp)"
    tab.click("Cups")
    expect amount_of(tab, "butter") == "3 tbsp + 2 tsp (55 g)"
  })
}

test "eggs get brackets if the two measures have different numbers" {
  play(() => {
    cast = tested_muffins()
    cast.adjust(24, :grams, [("eggs", :counted(5))])
    cast.cook(24, :grams, :worked)
    tab = open_as_reader(cast, 24, :grams)
    expect amount_of(tab, "eggs") == "5 (4)"
    tab.click("Cups")
    expect amount_of(tab, "eggs") == "4 (5)"
  })
}

test "a measure that needs a test isn't shown in brackets, until it's released" {
  play(() => {
    cast = tested_muffins()
    expect cast.inspect(6, :cups).status == :needs_test
    tab = open_as_reader(cast, 6, :grams)
    expect amounts(tab) == ["155 g", "80 g", "6 g", "1.5 g", "115 g", "1", "55 g", "113 g"]
    expect notes(tab) == [] and tab.count(css(".alert")) == 0

    cast.cook(6, :cups, :worked)
    expect becomes_true(15s, () => amount_of(tab, "butter") == "55 g (3 tbsp + 2½ tsp)")
    expect notes(tab) == [one_measure, level_cups]
  })
}

test "a measure that has failed isn't shown in brackets" {
  play(() => {
    cast = tested_muffins()
    cast.cook(24, :grams, :failed)
    tab = open_as_reader(cast, 24, :cups)
    expect amount_of(tab, "sugar") == "1½ cups + 2 tbsp" and tab.count(css(".bracketed")) == 0
    expect notes(tab) == [level_cups]
  })
}

// ## Changes under an open page

test "a change in brackets gives the warning, and clears just that line's tick" {
  play(() => {
    cast = tested_muffins()
    tab = open_as_reader(cast, 24, :cups)
    tick(tab, ["flour", "sugar"])
    expect amount_of(tab, "sugar") == "1½ cups + 2 tbsp (320 g)" and not tab.is_visible(has_changed)
    cast.adjust(24, :grams, [("sugar", grams(336)), ("butter", grams(231))])
    expect becomes_true(15s, () => amount_of(tab, "sugar") == "1½ cups + 2 tbsp (336 g)")
    expect tab.is_visible(has_changed) and ticked(tab) == ["All-purpose flour"]

    // The reader has seen the grams, if only in brackets.
    tab.click("Grams")
    tab.click("Got it")
    tab.click("Cups")
    expect not tab.is_visible(has_changed)

    // Even a change back is news.
    tick(tab, ["flour", "sugar"])
    cast.adjust(24, :grams, [("sugar", grams(320)), ("butter", grams(220))])
    expect becomes_true(15s, () => amount_of(tab, "sugar") == "1½ cups + 2 tbsp (320 g)")
    expect tab.is_visible(has_changed) and ticked(tab) == ["All-purpose flour"]
  })
}

test "brackets that only appear, go or come back as they were aren't a change" {
  play(() => {
    cast = tested_muffins()
    tab = open_as_reader(cast, 6, :grams)
    tick(tab, ["flour", "eggs", "butter"])
    for (outcome, brackets) in [(Outcome.worked, 7), (:failed, 0), (:worked, 7)] {
      cast.cook(6, :cups, outcome)
      expect becomes_true(15s, () => tab.count(css(".bracketed")) == brackets)
      expect not tab.is_visible(has_changed)
        and ticked(tab) == ["All-purpose flour", "Large eggs", "Butter"]
    }
  })
}

test "a reader is told if the measure that was in brackets is withdrawn" {
  play(() => {
    cast = tested_muffins()
    tab = open_as_reader(cast, 24, :grams)
    cast.cook(24, :cups, :failed)
    expect becomes_true(15s, () => amount_of(tab, "sugar") == "320 g") and notes(tab) == []
    expect tab.texts(css(".alert")) == ["The amounts in cups aren't available right now."]
    tab.click("12 muffins")
    expect tab.count(css(".alert")) == 0

    tab.click("24 muffins")
    cast.cook(24, :cups, :worked)
    expect becomes_true(15s, () => amount_of(tab, "sugar") == "320 g (1½ cups + 2 tbsp)")
    expect tab.count(css(".alert")) == 0
  })
}

test "brackets that come back with another amount are a change, even from one that was given once" {
  play(() => {
    cast = tested_muffins()
    tab = open_as_reader(cast, 24, :cups)
    for (eggs, was, now) in [(Amount.counted(5), "4", "4 (5)"), (:counted(4), "4 (5)", "4")] {
      expect amount_of(tab, "eggs") == was
      if eggs == :counted(5) { tick(tab, ["flour"]) }
      tick(tab, ["eggs"])
      cast.adjust(24, :grams, [("eggs", eggs)])
      wait(5s)
      cast.cook(24, :grams, :worked)
      expect becomes_true(
        15s,
        () => amount_of(tab, "eggs") == now and tab.count(css(".bracketed")) >= 7,
      )
      expect tab.is_visible(has_changed) and ticked(tab) == ["All-purpose flour"]
      tab.click("Got it")
    }
  })
}

test "a tick that's made while the brackets are away is cleared if they come back changed" {
  play(() => {
    cast = tested_muffins()
    tab = open_as_reader(cast, 24, :cups)
    cast.adjust(24, :grams, [("sugar", grams(400))])
    expect becomes_true(15s, () => tab.count(css(".bracketed")) == 0)
    tab.click("12 muffins")
    tab.click("24 muffins")
    tick(tab, ["flour", "sugar"])
    expect not tab.is_visible(has_changed)
    cast.cook(24, :grams, :worked)
    expect becomes_true(15s, () => amount_of(tab, "sugar") == "1½ cups + 2 tbsp (400 g)")
    expect tab.is_visible(has_changed) and ticked(tab) == ["All-purpose flour"]
  })
}

test "after Back, a tick is cleared if that line's brackets have changed meanwhile" {
  play(() => {
    cast = tested_muffins()
    tab = open_as_reader(cast, 24, :cups)
    tick(tab, ["flour", "sugar"])
    expect amount_of(tab, "sugar") == "1½ cups + 2 tbsp (320 g)"
    tab.click("Cookbook")
    cast.adjust(24, :grams, [("sugar", grams(336)), ("butter", grams(231))])
    wait(each(0s, 5s, 10m))
    tab.back()
    expect becomes_true(15s, () => amount_of(tab, "sugar") == "1½ cups + 2 tbsp (336 g)")
    expect tab.is_visible(has_changed) and ticked(tab) == ["All-purpose flour"]
  })
}

test "a tick is cleared by changed brackets, and not by new capitals in the line's name" {
  play(() => {
    cast = tested_muffins()
    tab = open_as_reader(cast, 24, :cups)
    tick(tab, ["flour"])
    cast.adjust(24, :grams, [("sugar", grams(400))])
    expect becomes_true(15s, () => tab.count(css(".bracketed")) == 0)
    cast.revise(it => it.ingredients[1].name = "Granulated Sugar")
    expect becomes_true(15s, () => names(tab)[1] == "Granulated Sugar")
    is_warned_of_capitals = tab.is_visible(has_changed)

    tick(tab, ["sugar"])
    cast.cook(24, :grams, :worked)
    expect becomes_true(15s, () => amount_of(tab, "sugar") == "1½ cups + 2 tbsp (400 g)")
    expect ticked(tab) == ["All-purpose flour"]
      and tab.is_visible(has_changed)
      and not is_warned_of_capitals
  })
}

test "a new order isn't a change, even if the brackets are away when it's made" {
  play(() => {
    cast = tested_muffins()
    tab = open_as_reader(cast, 24, :grams)
    tick(tab, ["flour", "sugar"])
    no_cups = "The amounts in cups aren't available right now."
    cast.cook(24, :cups, :failed)
    expect becomes_true(15s, () => tab.texts(css(".alert")) == [no_cups])
    cast.revise(it => it.ingredients.swap(0, 1))
    expect becomes_true(15s, () => amounts(tab)[0] == "320 g")
    expect tab.texts(css(".alert")) == [no_cups]

    cast.cook(24, :cups, :worked)
    expect becomes_true(15s, () => amounts(tab)[0] == "320 g (1½ cups + 2 tbsp)")
    expect tab.count(css(".alert")) == 0
      and ticked(tab) == ["Granulated sugar", "All-purpose flour"]
  })
}

test "the warning stays with the yield that has changed, until it's dismissed" {
  play(() => {
    cast = tested_muffins()
    tab = open_as_reader(cast, 12, :cups)
    tab.click("24 muffins")
    cast.adjust(24, :grams, [("sugar", grams(325))])
    expect becomes_true(15s, () => tab.is_visible(has_changed))
    tab.click("12 muffins")
    expect not tab.is_visible(has_changed)
    tab.click("24 muffins")
    expect tab.is_visible(has_changed)

    tab.click("Got it")
    for label in ["12 muffins", "24 muffins"] {
      tab.click(label)
      expect not tab.is_visible(has_changed)
    }
  })
}

// ## A test's sheet, and a phone

test "a test's sheet keeps its amounts and its ticks when the recipe changes" {
  play(() => {
    cast = tested_muffins()
    tab = cast.bo.open_tab("/kitchen/{cast.start(24, :grams)}")
    tick(tab, ["flour", "sugar"])
    cast.set_grams([("sugar", 165)])
    expect becomes_true(15s, () => tab.count(css(".alert")) > 0)
    expect tab.texts(css(".alert"))
      == ["The author has changed the amounts since. This test counts for the ones on its sheet."]
    expect amount_of(tab, "sugar") == "320 g"
    expect ticked(tab) == ["All-purpose flour", "Granulated sugar"]
  })
}

test "a test's sheet has only the measure that's being tested" {
  play(() => {
    cast = tested_muffins()
    tab = cast.bo.open_tab("/desk/{cast.id}?makes=12&measure=cups")
    tab.click("Start a test")
    expect amounts(tab) == [
      "2½ cups + 1 tbsp", "¾ cup + 1 tbsp", "1 tbsp", "½ tsp", "¾ cup + 3 tbsp", "2", "½ cup",
      "1½ cups",
    ]

    expect not tab.is_visible(one_measure) and not tab.is_visible(level_cups)
  })
}

test "a phone shows all of both measures, at the largest yield" {
  set_time_limit(2m)  // Layout needs a real browser.
  play(() => {
    cast = tested_muffins()
    cast.offer(500)
    tab = open_as_reader(cast, 500, :grams)
    expect amount_of(tab, "flour") == "12,917 g (107⅔ cups)"
      and amount_of(tab, "baking powder") == "500 g (2½ cups + 2 tbsp)"
    check_fits_a_phone(tab, 15)
  })
}

test "a phone shows all of both measures, with the most and the longest names and amounts" {
  set_time_limit(2m)
  play(() => {
    ingredients = List.filled_by(40, at => Ingredient {
      id: at + 1,
      name: "{"W".repeat(77)} {at}",
      grams: 20_000,
      unit: :cup,
      grams_per_unit: 0.3,
    })

    cast = Cast(Recipe { ..pancakes(), makes: 1, ingredients })
    cast.offer(500)
    cast.cook(1, :grams, :worked)
    tab = open_as_reader(cast, 500, :grams)
    expect amounts(tab) == List.filled(40, Text("10,000,000 g (33,333,333⅓ cups)"))
    check_fits_a_phone(tab, 80)
  })
}

// `count` is how many amounts there are, in brackets or not.
fn check_fits_a_phone(tab: BrowserTab, count: Int) {
  for width in [390, 320] {
    tab.resize(width, 800)
    for measure in ["Grams", "Cups"] {
      tab.click(measure)
      expect not tab.overflows_horizontally(css("html"))
      list = tab.bounding_box(css(".ingredients"))
      parts = tab.bounding_boxes(css(".ingredients :is(b, .bracketed)"))
      expect parts.size == count
        and parts.all(it => it.x >= list.x and it.x + it.width <= list.x + list.width + 0.5)
    }
  }
}

import test_tabs { BrowserTab, css, role }
import server/scenarios { anonymous, wait }
import ../share/pantry { Staple }
import ../share/recipe { Grams, Ingredient, Ratio, Unit, pancakes }
import ./account { joined }
import ./cast { Cast }
import ./main { play }
import ./people { invited }

with scenarios

test "only an author can add a recipe, and only one that fits together" {
  play(() => {
    adding = Server.recipes.add(pancakes())
    expect anonymous().send(adding) fails e and e.kind is :signed_out
    for other in [joined("rae"), invited("bo", :tester).0] {
      expect other.send(adding) fails e and e.message == "Only authors can write recipes."
    }

    unmarked = Server.recipes.add(Recipe { ..pancakes(), ratios: [] })
    expect invited("ann", :author).0.send(unmarked) fails e and e.message.starts_with("Mark 1 to")
  })
}

test "an author can fill an empty desk with samples, once" with test_tabs {
  play(() => {
    ((ann, _), (bo, _)) = (invited("Ann", :author), invited("Bo", :tester))
    expect not bo.open_tab("/desk").is_visible("Add three samples")
    expect bo.send(Server.recipes.add_samples()) fails e and e.kind is :forbidden
    tab = ann.open_tab("/desk")
    tab.click("Add three samples")
    expect tab.count(css("tbody tr")) == 3
    expect ann.send(Server.recipes.add_samples()) fails e
      and e.message == "The desk already has recipes."
  })
}

test "only its author can open a recipe's editor, or save it" with test_tabs {
  play(() => {
    cast = Cast()
    saving = Server.recipes.update(cast.id, Edit.of(pancakes(), Recipe { ..pancakes(), makes: 2 }))
    for other in [copy cast.bo, invited("Cy", :author).0, invited("Di", :admin).0] {
      expect other.send(saving) fails e and e.message == "Only its author can change a recipe."
      tab = other.open_tab("/desk/{cast.id}")
      expect tab.is_visible("Pancakes") and not tab.is_visible("Edit")
      tab.visit("/desk/{cast.id}/edit")
      expect tab.is_visible("Only its author can change a recipe.")
    }

    expect cast.bo.open_tab("/desk/new").is_visible("Only authors can write recipes.")
  })
}

// ## The editor

fn pick(tab: BrowserTab, field: Str, option: Str) {
  tab.type(field, option[..3])
  tab.click(role(:option, option))
}

test "an author writes a recipe, with weights from the pantry or their own" with test_tabs {
  play(() => {
    (ann, _) = invited("Ann", :author)
    tab = ann.open_tab("/desk")
    tab.click("New recipe")
    tab.type("Title", "Pasta")
    tab.type("Makes", "4")
    tab.type("Several are called", "plates")
    tab.type("One is called", "plate")
    tab.type("Ingredient 1", "Semolina")
    tab.type("Grams of ingredient 1", "400")
    tab.type("Grams per cup of ingredient 1", "163.5")
    pick(tab, "Ingredient 2", "Large eggs")
    tab.type("Grams of ingredient 2", "200")
    tab.click("Save the recipe")
    expect tab.is_visible("Ratio 1 needs an ingredient on each side.")

    pick(tab, "First side of ratio 1", "Semolina")
    pick(tab, "Second side of ratio 1", "Large eggs")
    tab.type("Tolerance of ratio 1", "2.5")
    tab.click("Save the recipe")
    saved = ann.send(Server.recipes.own(tab.address().replace("/desk/", "")))
    expect saved.yield_text(1) == "1 plate" and saved.makes == 4
    expect saved.ratios == [Ratio { id: 1, first: [1], second: [2], tolerance: 2.5 }]
    expect saved.ingredients == [
      Ingredient { id: 1, name: "Semolina", grams: 400, unit: :cup, grams_per_unit: 163.5 },
      Ingredient { id: 2, name: "Large eggs", grams: 200, unit: :piece, grams_per_unit: 50 },
    ]
  })
}

type Position = Int where 0 <= it < Staple.all.size

test "any staple gets a remark just when its weight is over a quarter from the usual one" (
  which: Position,
  unit: Unit,
  is_shouted: Bool,
) with test_tabs {
  set_time_limit(2m)
  play(() => {
    (tab, staple) = (invited("Ann", :author).0.open_tab("/desk/new"), Staple.all[which])
    name = if is_shouted { " {staple.label.upper_ascii()} " } else { Text(staple.label) }
    tab.type("Ingredient 2", name)
    tab.type("Measure of ingredient 2", unit.name)
    usual = F64(staple.grams_per_unit)
    remark = "That's far from the usual {usual.to_fixed(0)} g {if unit is :cup { "a cup" } else { "each" }}."
    for percent in [10.0, 74.0, 76.0, 100.0, 124.0, 126.0, 1_000.0] {
      tab.type("Grams per {unit.name} of ingredient 2", (usual * percent / 100.0).to_fixed(1))
      is_far = unit == staple.unit and (percent - 100.0).abs() > 25.0
      expect tab.texts(css(".ingredient-row .warning")) == (if is_far { [remark] } else { [] })
    }
  })
}

type Weighing = switch_unit | type_weight | pick_butter | pick_yolks | reload

// Takes these steps in one row of the pancakes' editor, and then tries to save.
fn check_weighing(cast: Cast, tab: BrowserTab, row: Int, steps: [Weighing]) {
  before = pancakes().ingredients[row - 1]
  var unit = before.unit, weight: Grams? = before.grams_per_unit
  for step in steps {
    match step {
      :switch_unit => {
        unit = if unit is :cup { :piece } else { :cup }
        weight = none
        tab.type("Measure of ingredient {row}", unit.name)
      }
      :type_weight => {
        weight = 7.5
        tab.type("Grams per {unit.name} of ingredient {row}", "7.5")
      }
      :pick_butter | :pick_yolks => {
        staple: Staple = if step is :pick_butter { :butter } else { :yolks }
        unit = staple.unit
        weight = staple.grams_per_unit
        pick(tab, "Ingredient {row}", staple.label)
      }
      :reload => tab.reload()
    }
  }

  tab.click("Save the recipe")
  saved = cast.saved().ingredients[row - 1]
  if weight is some(grams) {
    expect (saved.unit, saved.grams_per_unit) == (unit, grams)
  } else {
    expect saved == before and tab.count(css(".field-error")) == 1
    tab.click("Cancel")
  }
}

test "after any two steps, a weight is only saved for the measure that it was given for"
    with test_tabs {
  set_time_limit(2m)
  play(() => {
    (cast, row) = (Cast(), each(2, 3))  // The milk is in cups, and the eggs are in pieces.
    tab = cast.ann.open_tab("/desk")
    for first in Weighing.all {
      for second in Weighing.all {
        cast.revise(it => it = pancakes())
        tab.visit("/desk/{cast.id}/edit")
        check_weighing(cast, tab, row, [first, second])
      }
    }
  })
}

test "a mistake is explained, and a removed ingredient leaves its ratios" with test_tabs {
  play(() => {
    cast = Cast()
    tab = cast.ann.open_tab("/desk/{cast.id}/edit")
    pick(tab, "Second side of ratio 1", "Salt")
    tab.click("Remove ingredient 2")
    tab.click("Remove ratio 2")
    tab.type("Grams of ingredient 1", "0")
    tab.click("Save the recipe")
    expect tab.is_visible("Enter 0.1 to 20,000 grams.") and cast.saved() == pancakes()

    tab.type("Grams of ingredient 1", "250")
    tab.click("Save the recipe")
    expect cast.saved().ingredients.map(it => it.name) == ["Flour", "Eggs", "Salt"]
    expect cast.saved().ratios == [Ratio { id: 1, first: [1], second: [4], tolerance: 5 }]
  })
}

test "an edit on one device doesn't undo one from another" with test_tabs {
  play(() => {
    cast = Cast()
    tab = cast.ann.open_tab("/desk/{cast.id}/edit")
    tab.type("Grams of ingredient 1", "210")
    cast.revise(it => it.ingredients[1].grams = 320)
    wait(5s)
    tab.click("Save the recipe")
    expect cast.saved().ingredients[0].grams == 200
    tab.click("Save the recipe")
    expect cast.saved().ingredients.map(it => it.grams.units) == [2_100, 3_200, 1_500, 30]
  })
}

test "a ratio shows an ingredient that has gone, so that its author can take it out"
    with test_tabs {
  play(() => {
    cast = Cast()
    tab = cast.ann.open_tab("/desk/{cast.id}/edit")
    tab.click("Remove ingredient 4")
    cast.revise(it => it.ratios[0].second.push(4))
    wait(5s)
    for _ in 0..2 { tab.click("Save the recipe") }
    expect tab.is_visible("Ratio 1 has an ingredient that isn't in the recipe.")
    tab.click("Remove: Missing ingredient")
    tab.click("Save the recipe")
    expect cast.saved().ingredients.size == 3 and cast.saved().ratios == pancakes().ratios
  })
}

test "however a removal meets a change to a ratio, the editor shows all that's in it"
    with test_tabs {
  play(() => {
    (cast, is_removed_here) = (Cast(), each(true, false))
    (ratio, side) = (each(0, 1), each("First", "Second"))
    (tab, members) = (cast.ann.open_tab("/desk/{cast.id}/edit"), css("[aria-label^='Remove: ']"))
    before = tab.count(members)
    if is_removed_here {
      tab.click("Remove ingredient 4")
      cast.revise(it => {
        edit changed = it.ratios[ratio]
        if side == "First" { changed.first.push(4) } else { changed.second.push(4) }
      })
    } else {
      pick(tab, "{side} side of ratio {ratio + 1}", "Salt")
      cast.revise(it => it.ingredients.truncate(3))
    }

    wait(5s)
    for _ in 0..2 { tab.click("Save the recipe") }
    expect tab.is_visible("Ratio {ratio + 1} has an ingredient that isn't in the recipe.")
    expect before == 4 and tab.count(members) == 5
  })
}

test "an author adds an ingredient and moves it up the list" with test_tabs {
  set_time_limit(2m)  // Dragging needs a real browser.
  play(() => {
    cast = Cast()
    tab = cast.ann.open_tab("/desk/{cast.id}/edit")
    tab.click("Add an ingredient")
    pick(tab, "Ingredient 5", "Butter")
    tab.type("Grams of ingredient 5", "30")
    tab.press_in(css(".ingredient-rows > li:last-child > button"), "space")
    for key in ["arrowup", "arrowup", "space"] { tab.press(key) }
    tab.click("Save the recipe")
    expect cast.saved().ingredients.map(it => "{it.name} {it.grams}")
      == ["Flour 200.0", "Milk 300.0", "Butter 30.0", "Eggs 150.0", "Salt 3.0"]
  })
}

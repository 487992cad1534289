// People cook from their phones, so no screen may need scrolling sideways.
import calls { Edit }
import test_tabs { css }
import server/scenarios
import ../share/recipe { Ingredient, Recipe }
import ./account { joined }
import ./cast { Cast }
import ./main { play }
import ./trials

with scenarios, test_tabs

test "a reader's phone has room for every yield" {
  set_time_limit(2m)  // Layout needs a real browser.
  play(() => {
    cast = Cast()
    cast.cook(10, :grams, :worked)
    for makes in [12, 30] { cast.offer(makes) }
    tab = joined("rae").open_tab("/recipes/{cast.id}")
    tab.resize(390, 800)
    expect tab.count(css("[aria-label=Yield] button")) == 4
    expect not tab.overflows_horizontally(css("html"))

    // They go on to another row, and aren't squeezed until their words break.
    expect tab.bounding_boxes(css(".segmented button")).all(button => button.height < 40.0)
  })
}

test "every screen fits a phone, with the most yields and the longest words" {
  set_time_limit(3m)
  play(() => {
    (cast, word) = (Cast(), "W".repeat(78))
    _ = cast.ann.send(Server.account.rename(Edit.of("Ann", word)))
    for makes in 491..=499 { cast.offer(makes) }
    cast.revise(recipe => {
      recipe = Recipe { ..recipe, title: word, headnote: word, plural: word, method: word }
      for edit it in recipe.ingredients { it.name = "{word} {it.id}" }
    })

    (done, begun) = (cast.start(10, :cups), cast.start(499, :cups))
    cast.bo.send(Server.trials.report(done, :worked, word))

    // The eggs are past their margin, so the sheets and the desk name them. They still round to 3.
    cast.revise(it => {
      it.ingredients[2].grams = 160
      it.ratios[1].tolerance = 5
    })

    (ann, bo) = (cast.ann.open_tab("/"), cast.bo.open_tab("/", browser: "Bo's"))
    var too_wide = List<Text>()
    for (tab, address) in [
      (bo, "/"),
      (bo, "/recipes/{cast.id}"),
      (bo, "/kitchen"),
      (bo, "/kitchen/{done}"),
      (bo, "/kitchen/{begun}"),
      (ann, "/desk"),
      (ann, "/desk/{cast.id}"),
      (ann, "/desk/{cast.id}/edit"),
      (ann, "/people"),
      (ann, "/account"),
    ] {
      tab.resize(390, 800)
      tab.visit(address)
      if tab.overflows_horizontally(css("html")) { too_wide.push(address) }
    }

    expect too_wide == []
  })
}

test "a version of the longest recipe can be adjusted on a phone, with its status in sight" {
  set_time_limit(3m)
  play(() => {
    (cast, word) = (Cast(), "W".repeat(77))
    cast.revise(recipe => {
      for id in 5..=40 {
        recipe.ingredients.push(Ingredient {
          id,
          name: word,
          grams: 9,
          unit: :cup,
          grams_per_unit: 99,
        })
      }

      for edit it in recipe.ingredients { it.name = "{word} {it.id}" }
      recipe.plural = word
      recipe.ratios.truncate(1)
      recipe.ratios[0].second.push(3)
      recipe.ratios[0].tolerance = 8
    })

    cast.cook(10, :cups, :worked)
    tab = cast.ann.open_tab("/desk/{cast.id}?makes=5&measure=cups")
    tab.resize(390, 800)
    expect not tab.overflows_horizontally(css("html"))
    tab.click("Use that amount")
    expect tab.count(css(".amounts .adjusted")) == 1 and not tab.overflows_horizontally(css("html"))

    tab.click("Adjust amounts")
    tab.type("Tablespoons of {word} 20", "1 tbsp")
    tab.type("Teaspoons of {word} 20", "0 tsp")
    expect tab.texts(css(".forecast .verdict")) == ["Needs a test"]
    expect not tab.overflows_horizontally(css(".adjusting"))
      and not tab.overflows_horizontally(css(".adjusting ul"))
    parts = tab.bounding_boxes(css(".forecast, .adjusting footer"))
    expect parts.size == 2 and parts.all(it => it.y >= 0.0 and it.y + it.height <= 800.0)
  })
}

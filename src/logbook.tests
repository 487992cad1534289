import calls { Seen }
import test_tabs { BrowserTab, css }
import server/scenarios { kill, start, wait }
import ./card { card_of }
import ./cast { Cast }
import ./ingredient_list { bold_amounts, names }
import ./main { play }
import ./offers
import ./trials

with scenarios, test_tabs

test "a tester cooks a version from its sheet, reports, and can take that back" {
  play(() => {
    cast = Cast()
    tab = cast.bo.open_tab("/desk/{cast.id}")
    tab.click("20 pancakes in cups: Needs a test")
    tab.click("Start a test")
    expect bold_amounts(tab) == ["3⅓ cups", "2½ cups", "6", "1 tsp"]
    expect tab.texts(css(".steps li")) == ["Whisk it all together.", "Fry until golden."]
    tab.click("It worked")
    tab.type("Notes for the author", "Very fluffy.")
    tab.click("Send the report")
    expect tab.is_visible("Worked") and tab.is_visible("Very fluffy.")

    board = cast.ann.open_tab("/desk/{cast.id}", browser: "Ann's")
    expect board.texts(css(".log tbody td"))[..4]
      == ["20 pancakes in cups", "Bo", "Worked", "Very fluffy."]
    expect board.is_visible("By Ann · 4 of 6 versions released")
    board.click("20 pancakes in cups")
    expect board.is_visible("Very fluffy.") and not board.is_visible("Take back the report")

    tab.click("Take back the report")
    tab.click("Take it back")
    board.reload()
    expect board.is_visible("Bo hasn't reported yet.") and not board.is_visible("Send the report")
    tab.click("Give up this test")
    tab.click("Give up")
    board.visit("/desk/{cast.id}")
    expect board.is_visible("By Ann · 0 of 6 versions released")
    expect board.is_visible("Nobody has cooked this yet.")
  })
}

test "a report is for the amounts on the sheet, though the recipe changed while they were cooked" {
  play(() => {
    cast = Cast()
    tab = cast.bo.open_tab("/kitchen/{cast.start(10, :grams)}")
    cast.revise(it => it.ingredients[1].grams = 400)
    kill()
    start([])
    wait(2h)
    tab.reload()
    expect bold_amounts(tab) == ["200 g", "300 g", "3", "3 g"]
    expect tab.texts(css(".alert")) == [
      "Milk has changed by +33.4% a serving since, which is past its margin of 5%. So this test can't cover any other amounts.",
    ]

    tab.click("It worked")
    tab.click("Send the report")
    tab.click("All its versions")
    expect tab.is_visible("By Ann · 0 of 6 versions released")
    expect tab.texts(css(".decides"))[0] == "−25%"

    // The test counts again once the recipe has its amounts again.
    cast.revise(it => it.ingredients[1].grams = 300)
    tab.reload()
    expect tab.is_visible("By Ann · 4 of 6 versions released")

    cast.revise(it => it.ingredients[1].grams = 310)
    tab.back()
    expect tab.has_text(css(".alert"), "The author has changed the amounts since.")
  })
}

test "a test doesn't start if the amounts changed just as the tester pressed" {
  play(() => {
    cast = Cast()
    tab = cast.bo.open_tab("/desk/{cast.id}")
    tab.set_network(:late_request(2s))
    tab.click("Start a test")
    cast.revise(it => it.ingredients[1].grams = 400)
    tab.set_network(:ok)
    wait(5s)
    expect tab.has_text(css("body"), "The author has just changed these amounts.")
    expect cast.bo.send(Server.logbook.of_recipe(cast.id)).is_empty()
    tab.click("Start a test")
    expect bold_amounts(tab) == ["200 g", "400 g", "3", "3 g"]
  })
}

test "a test doesn't start on another version that has slipped into the chosen one's place" {
  play(() => {
    cast = Cast()
    tab = cast.bo.open_tab("/desk/{cast.id}?makes=20&measure=cups")
    cast.ann.send(Server.offers.remove_yield(cast.id, 20))
    wait(5s)
    tab.click("Start a test")
    expect cast.bo.send(Server.logbook.of_recipe(cast.id)).is_empty()
    expect tab.has_text(css("body"), "this has changed since you opened it")
  })
}

test "a tester's own choice of another version isn't taken for a change, even on a slow line" {
  play(() => {
    cast = Cast()
    tab = cast.bo.open_tab("/desk/{cast.id}")
    tab.set_network(:late_request(3s), only: "inspection/get")
    tab.click("20 pancakes in cups: Needs a test")
    wait(10s)
    tab.set_network(:ok)
    tab.click("Start a test")
    expect bold_amounts(tab) == ["3⅓ cups", "2½ cups", "6", "1 tsp"]
  })
}

// What an author may do while a tester has a version open.
type Meddling = add_milk | change_own_yield | rename_yield | remove_yield | toggle_shelved

type Meddlings = List<Meddling> where it.size <= 6

fn panel_amounts(tab: BrowserTab) -> List<Text> { tab.texts(css(".amounts td.measured")) }

test "whatever its author does, one press only starts the amounts that the tester chose" (
  meddlings: Meddlings,
  is_own_yield: Bool,
) {
  set_time_limit(2m)
  play(() => {
    cast = Cast()
    tab = cast.bo.open_tab("/desk/{cast.id}")
    if not is_own_yield { tab.click("20 pancakes in cups: Needs a test") }
    chosen = panel_amounts(tab)
    var is_shelved = false
    for meddling in meddlings {
      match meddling {
        :add_milk => cast.revise(it => it.ingredients[1].grams += 100)
        :change_own_yield => cast.revise(it => it.makes += 1)
        :rename_yield => cast.revise(it => it.plural = "thin {it.plural}")
        :remove_yield => cast.ann.send(Server.offers.remove_yield(cast.id, 20))
        :toggle_shelved => {
          is_shelved = not is_shelved
          cast.ann.send(Server.offers.set_shelved(cast.id, is_shelved))
        }
      }

      wait(5s)
    }

    cast.ann.send(Server.offers.set_shelved(cast.id, false))
    wait(5s)
    shown = panel_amounts(tab)
    tab.click("Start a test")
    if tab.address().starts_with("/kitchen/") {
      expect bold_amounts(tab) == chosen
    } else {
      // They've been told of the change, so a second press goes ahead.
      expect meddlings.any(it => it is :add_milk | :change_own_yield | :remove_yield)
      tab.click("Start a test")
      expect bold_amounts(tab) == shown
    }
  })
}

test "a report is saved once, whatever the network does" {
  play(() => {
    cast = Cast()
    tab = cast.bo.open_tab("/kitchen/{cast.start(10, :grams)}")
    tab.click("It didn't work")
    tab.set_network(each(:lost_request(1), :lost_reply(1), :repeat(5s)))
    tab.click("Send the report")
    wait(45s)
    expect tab.is_visible("Didn't work") and not tab.has_text(css("body"), "already reported")
  })
}

test "the log has the latest first, and says why a success no longer covers other amounts" {
  play(() => {
    cast = Cast()
    overturning = cast.start(10, :grams)
    cast.cook(20, :grams, :worked)
    own = cast.ann.send(Server.trials.start(cast.id, Seen.of(card_of(10, :grams))))
    wait(1m)
    cast.ann.send(Server.trials.report(own, :worked, ""))
    wait(1m)
    cast.report(overturning, :failed)
    cast.revise(it => it.ingredients[3].grams = 6)

    tab = cast.bo.open_tab("/desk/{cast.id}")
    salt = "The amount of Salt has changed since, and no ratio covers that. So this test can't cover any other amounts."
    expect tab.texts(css(".log td:nth-child(2)")) == ["Bo", "Ann (its author)", "Bo"]
    overturned = "These amounts were reported to have failed after this test was started. So it releases nothing, and can't undo that failure. A new test can."
    expect tab.texts(css(".log small")) == [salt, overturned, salt]
  })
}

test "a sheet never says that it was cooked without an ingredient that it lists" {
  play(() => {
    cast = Cast()
    trial = cast.cook(10, :grams, :worked)
    editor = cast.ann.open_tab("/desk/{cast.id}/edit")
    editor.click("Remove ingredient 4")
    editor.click("Add an ingredient")
    editor.type("Ingredient 4", "Salt")
    editor.type("Grams of ingredient 4", "3")
    editor.type("Grams per cup of ingredient 4", "288")
    editor.click("Save the recipe")

    tab = cast.bo.open_tab("/kitchen/{trial}", browser: "Bo's")
    expect names(tab).has("Salt")
    expect tab.texts(css(".alert")) == [
      "Salt has since been entered as a new ingredient. So this test can't cover any other amounts.",
    ]
  })
}

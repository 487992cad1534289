// A recipe as a reader gets it. The address says which version is chosen.
import icons { Icon }
import router
import ../../share/recipe { Yield }
import ../../share/version { Measure, Version }
import ../../src/cookbook
import ../../src/published { Edition, Published }
import ./addresses
import ./layout { Shell }
import ./recipe_body { RecipeBody }
import ./ticks { Reading, Row }

view RecipeScreen(
  id: Text,
  makes: Yield? = none,
  measure: Measure? = none,
) at "/recipes/{id}" in Shell {
  live recipe = await Server.cookbook.recipe(id)

  // Once a version is chosen, no other takes its place, since someone may be halfway through it.
  live chosen = first_edition(@recipe, makes else @recipe.usual_yield, measure)

  task pin_version {
    run while makes is none or measure is none
    if @chosen is some(edition) { router.replace(addresses.in_cookbook(id, edition.version)) }
  }

  <title>{@recipe.title}</title>
  <article class="card page recipe">
    <hgroup>
      <h1>{@recipe.title}</h1>
      <p>"By {@recipe.author}"</p>
    </hgroup>
    if not @recipe.headnote.is_blank() { <p class="headnote">{@recipe.headnote}</p> }
    <VersionPicker
      recipe={@recipe}
      makes={makes else @recipe.usual_yield}
      measure={@chosen?.version.measure else measure}
    />
    if @chosen is some(edition) {
      <EditionBody
        key={edition.version}
        id={id}
        edition={edition}
        other={other_edition(@recipe, edition.version)}
        method={@recipe.method}
      />
    } else {
      <p class="alert warning" role="status">
        "That version isn't available right now. Choose another above."
      </p>
    }
  </article>
}

view EditionBody(id: Text, edition: Edition, other: Edition?, method: Str) {
  live reading = Reading(id, edition, other)
  live rows = ticks.rows_for_reader(@reading, edition.lines, other?.lines else [])

  task remember {
    restart on @reading
    ticks.remember(@reading)
  }

  <p class="assurance">
    <Icon name={icons.badge_check}/>
    <span>
      <b>"{edition.yield_text} in {edition.version.measure.name}. "</b>
      if edition.was_cooked {
        "These exact amounts were tested, and they worked."
      } else {
        "The ratios that matter are within the author's tolerance of a test that worked."
      }
    </span>
  </p>
  if ticks.needs_warning(@reading) {
    <ChangeWarning on.dismiss={ticks.dismiss_warning(@reading)}/>
  }
  if other is none and @reading.has_had_brackets() {
    <p class="alert warning screen-only" role="status">
      "The amounts in {edition.version.in_other_measure().measure.name} aren't available right now."
    </p>
  }
  <RecipeBody rows={@rows} method={method} notes={notes_for(edition, @rows)}/>
}

fn notes_for(edition: Edition, rows: [Row]) -> List<Text> {
  has_brackets = rows.any(row => row.bracketed is not none)
  var notes = List<Text>()
  if has_brackets {
    notes.push(
      "Follow one measure all the way through. The two aren't exact conversions of each other."
    )
  }

  if has_brackets or edition.version.measure is :cups {
    notes.push("These are level US cups and spoons.")
  }

  notes
}

view ChangeWarning(on.dismiss) {
  <div class="alert warning row" role="alert">
    <p>"The author has changed these ingredients since you first saw them."</p>
    <button class="small end screen-only" on.click={on.dismiss()}>"Got it"</button>
  </div>
}

fn first_edition(recipe: Published, makes: Yield, measure: Measure?) -> Edition? {
  recipe.editions.first_where(it => {
    it.version.makes == makes and (measure is none or measure == it.version.measure)
  })
}

// Returns none if the other measure isn't released, since readers mustn't see its amounts then.
fn other_edition(recipe: Published, version: Version) -> Edition? {
  claim if result is some(found) {
    recipe.editions.has(found)
      and found.version.makes == version.makes
      and found.version.measure != version.measure
  }

  claim if result is none {
    every it in recipe.editions { it.version.makes != version.makes or it.version == version }
  }

  recipe.editions.first_where(it => it.version == version.in_other_measure())
}

view VersionPicker(recipe: Published, makes: Yield, measure: Measure?) {
  // There's one for each yield, and it keeps the measure if it can.
  live choices = recipe.editions.filter(it => {
    kept = first_edition(recipe, it.version.makes, measure)
      else first_edition(recipe, it.version.makes, none)
    kept?.version == it.version
  })

  <div class="row picker screen-only">
    <div class="segmented" role="group" aria-label="Yield">
      for choice in @choices key choice.version.makes {
        <button
          aria-pressed={choice.version.makes == makes}
          on.click={router.replace(addresses.in_cookbook(recipe.id, choice.version))}
        >
          {choice.yield_text}
        </button>
      }
    </div>
    <div class="segmented" role="group" aria-label="Measure">
      for other in Measure.all key other {
        <button
          aria-pressed={measure == other}
          disabled={first_edition(recipe, makes, other) is none}
          on.click={router.replace(addresses.in_cookbook(recipe.id, Version {
            makes,
            measure: other,
          }))}
        >
          if other is :grams { "Grams" } else { "Cups" }
        </button>
      }
    </div>
    <button class="ghost end wide-only" on.click={Window.print()}>
      <Icon name={icons.printer}/>"Print"
    </button>
  </div>
}

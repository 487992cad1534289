// What readers get. It's the same for everyone who is signed in.
import calls
import server/backend { User }
import ../share/version { Measure }
import ./access
import ./published { Published }
import ./state { State }

// `makes` lists the yields, as in "6, 12 or 24 muffins".
pub data Teaser {
  key id: Text,
  title: Text,
  author: Text,
  headnote: Text,
  makes: Text,
  measures: List<Measure>,
}

export query contents(_user: User, db: State) -> List<Teaser> {
  claim succeeds and every it in result {
    any found: Published { access.is_for_readers(db, found) and it.is_about(found) }
  }

  claim succeeds and every id: Text {
    access.has_nothing_released(db, id) or any it in result { it.id == id }
  }

  db.recipes.all().keys().filter_map(id => access.for_readers(db, id)).map(teaser)
}

// A recipe with nothing released is refused in the same way as one that doesn't exist.
export query recipe(_user: User, db: State, id: Text) -> Published {
  claim if succeeds { result.id == id and access.is_for_readers(db, result) }
  claim if fails { access.has_nothing_released(db, id) }
  claim if fails failure {
    failure is calls.CallError(refusal) and refusal == not_in_cookbook()
  }

  access.for_readers(db, id) else fail not_in_cookbook()
}

// It takes no arguments, so it can't give anything away.
fn not_in_cookbook() -> calls.CallError {
  calls.not_found("That recipe isn't in the cookbook right now.")
}

// A new field won't compile until it's listed here. The wording of `makes` is left to the tests.
spec fn Teaser.is_about(self, found: Published) -> Bool {
  opaque
  has_its_words = self == Teaser {
    id: found.id,
    title: found.title,
    author: found.author,
    headnote: found.headnote,
    makes: @makes,
    measures: @measures,
  }

  has_its_words and every measure: Measure {
    @measures.has(measure) == any it in found.editions { it.version.measure == measure }
  }
}

fn teaser(found: Published) -> Teaser {
  claim result.id == found.id and result.is_about(found)

  largest = found.editions.last() else panic("a published recipe has an edition")
  smaller = found.editions.map(it => it.version.makes).filter(it => it < largest.version.makes)
  var counts = List<Text>()
  for makes in Set.of(smaller) { counts.push("{makes}") }
  Teaser {
    id: found.id,
    title: found.title,
    author: found.author,
    headnote: found.headnote,
    makes: if counts.is_empty() {
      largest.yield_text
    } else {
      "{counts.join(", ")} or {largest.yield_text}"
    },
    measures: Measure.all.filter(
      measure => found.editions.any(it => it.version.measure == measure)
    ),
  }
}

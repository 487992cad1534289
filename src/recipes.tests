import server/scenarios { anonymous }
import ../share/recipe { pancakes }
import ./account { joined }
import ./main { play }
import ./people { invited }

with scenarios

test "only an author can add a recipe, and only one that fits together" {
  play(() => {
    adding = Server.recipes.add(pancakes())
    expect anonymous().send(adding) fails e and e.kind is :signed_out
    for other in [joined("rae"), invited("bo", :tester).0] {
      expect other.send(adding) fails e and e.message == "Only authors can write recipes."
    }

    unmarked = Server.recipes.add(Recipe { ..pancakes(), ratios: [] })
    expect invited("ann", :author).0.send(unmarked) fails e and e.message.starts_with("Mark 1 to")
  })
}

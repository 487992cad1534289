import test_tabs { css }
import server/scenarios { anonymous }
import ../share/recipe { pancakes }
import ./account { joined }
import ./main { play }
import ./people { invited }

with scenarios

test "only an author can add a recipe, and only one that fits together" {
  play(() => {
    adding = Server.recipes.add(pancakes())
    expect anonymous().send(adding) fails e and e.kind is :signed_out
    for other in [joined("rae"), invited("bo", :tester).0] {
      expect other.send(adding) fails e and e.message == "Only authors can write recipes."
    }

    unmarked = Server.recipes.add(Recipe { ..pancakes(), ratios: [] })
    expect invited("ann", :author).0.send(unmarked) fails e and e.message.starts_with("Mark 1 to")
  })
}

test "an author can fill an empty desk with samples, once" with test_tabs {
  play(() => {
    ((ann, _), (bo, _)) = (invited("Ann", :author), invited("Bo", :tester))
    expect not bo.open_tab("/desk").is_visible("Add three samples")
    expect bo.send(Server.recipes.add_samples()) fails e and e.kind is :forbidden
    tab = ann.open_tab("/desk")
    tab.click("Add three samples")
    expect tab.count(css("tbody tr")) == 3
    expect ann.send(Server.recipes.add_samples()) fails e
      and e.message == "The desk already has recipes."
  })
}

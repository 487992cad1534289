// The example in README.md, step by step.
import test_tabs { css }
import server/scenarios { anonymous }
import ./ingredient_list { amount_of }
import ./main { play }

with scenarios, test_tabs

test "a newcomer reads the sample muffins in the cookbook after one test" {
  play(() => {
    tab = anonymous().open_tab("/")
    tab.type("Email", "admin@example.com")
    tab.type("Password", "a-password")
    tab.click("Sign in")

    for label in ["Desk", "Add three samples", "Blueberry buttermilk muffins"] { tab.click(label) }
    expect tab.texts(css(".versions .verdict")) == List.filled(6, Text("Needs a test"))
    expect tab.has_text(css(".panel h2"), "12 muffins in grams")
    for label in ["Start a test", "It worked", "Send the report"] { tab.click(label) }

    for label in ["Cookbook", "Blueberry buttermilk muffins"] { tab.click(label) }
    expect tab.texts(css(".assurance"))
      == ["12 muffins in grams. These exact amounts were tested, and they worked."]
    expect amount_of(tab, "flour") == "310 g (2½ cups + 1 tbsp)"
    tab.click("6 muffins")
    expect tab.is_disabled("Cups")
  })
}

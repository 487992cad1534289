// The recipes that readers can cook.
import ./layout { Shell }

view CookbookScreen() at "/" in Shell {
  <title>"The cookbook"</title>
  <h1>"The cookbook"</h1>
  <p class="empty">"Nothing has passed its test yet."</p>
}

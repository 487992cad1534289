// The recipes that readers can cook.
import icons { Icon }
import text_search
import ../../src/cookbook { Teaser }
import ./layout { Shell }

view CookbookScreen(edit search: Text = "") at "/" in Shell {
  live contents = await Server.cookbook.contents()
  live shown = @contents
    .filter(it => text_search.contains("{it.title} {it.headnote} {it.author}", @search))
    .sorted_by(it => text_search.fold(it.title))

  <title>"The cookbook"</title>
  <header>
    <hgroup>
      <h1>"The cookbook"</h1>
      <p>"Every version here has been cooked, or checked against a batch that was."</p>
    </hgroup>
    if not @contents.is_empty() {
      <input
        class="search"
        type="search"
        aria-label="Search"
        placeholder="Search"
        value={edit @search}
      />
    }
  </header>
  if @contents.is_empty() {
    <p class="empty">"Nothing has passed its test yet. Recipes will appear here as they do."</p>
  } else if @shown.is_empty() {
    <p class="empty">"No recipe matches that."</p>
  }
  <ul class="teasers">
    for teaser in @shown { <TeaserCard teaser={teaser}/> }
  </ul>
}

view TeaserCard(teaser: Teaser) {
  <li class="card teaser">
    <h2><a href="/recipes/{teaser.id}">{teaser.title}</a></h2>
    <p class="muted">"By {teaser.author}"</p>
    <p class="headnote excerpt">{teaser.headnote}</p>
    <ul class="facts">
      <li><Icon name={icons.utensils}/>{teaser.makes}</li>
      <li>
        <Icon name={icons.scale}/>"In {teaser.measures.map(it => Text(it.name)).join(" or ")}"
      </li>
    </ul>
  </li>
}

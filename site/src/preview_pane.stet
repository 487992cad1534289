// Beside the editor, this shows what saving would do to each version.
import ../../share/recipe { Recipe }
import ../../src/preview
import ./versions_table { VersionsTable }

pub view PreviewPane(id: Text?, draft: Recipe?) {
  <aside class="stack preview" aria-label="Preview">
    <h2>"If you save this"</h2>
    if draft is some(recipe) {
      if recipe.problem() is some(problem) {
        <p class="muted">"It isn't ready yet. {problem}"</p>
      } else {
        // The prose makes no difference, so typing it needn't ask the server again.
        <Forecast id={id} draft={Recipe { ..recipe, headnote: "", method: "" }}/>
      }
    } else {
      <p class="muted">
        "Fill in the recipe to see how far each version drifts once it's rounded."
      </p>
    }
  </aside>
}

view Forecast(id: Text?, draft: Recipe) {
  live answer = Server.preview.get(id, draft)

  if @answer is some(some(forecast)) {
    if forecast.withdrawn > 0 {
      <p class="alert warning" role="status">
        "Readers will lose {forecast.withdrawn.with_noun("version", "versions")} that they have now."
      </p>
    }
    if not forecast.unadjusted.is_empty() {
      whose = if forecast.unadjusted.size == 1 { "its" } else { "their" }
      <p class="alert warning" role="status">
        "{forecast.unadjusted.join(", ")} will lose {whose} adjustments for good."
      </p>
    }
    <VersionsTable rows={forecast.rows}/>
  }
}

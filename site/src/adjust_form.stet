// Where an author sets one version's amounts, and sees the status that they would give it.
import ../../share/amount { Amount, tablespoon }
import ../../share/line { Line }
import ../../share/typed_amount { TypedAmount, advice }
import ../../share/version { Version }
import ../../src/adjusting
import ../../src/card { Card }
import ./statuses { StatusBadge }

// The fields start from `card`, so it has to be the view's key too.
pub view AdjustForm(id: Text, label: Text, card: Card, on.save: List<Amount>, on.close) {
  var typed = card.lines.map(line => TypedAmount(line.amount))
  live entered = read_all(@typed, card)
  live amounts = @entered.filter_map(it => it)
  live unread = @entered.find_where(it => it is none)

  <form class="adjust-form" on.submit={await on.save(@amounts)}>
    <hgroup>
      <h2>"Adjust {label}"</h2>
      <p>"Each amount can be from half to double the rounded one. No other version changes."</p>
    </hgroup>
    <ul>
      for at, line in card.lines key at { <AmountFields line={line} typed={edit @typed[at]}/> }
    </ul>
    <div class="forecast" role="status">
      if @unread is some(at) {
        line = card.lines[at]
        <span class="danger">"Enter {line.ingredient.name} {advice(line.amount)}."</span>
      } else {
        <Forecast id={id} version={card.version} amounts={@amounts}/>
      }
    </div>
    <footer>
      <button class="primary" disabled={@unread is not none}>"Save"</button>
      <button type="button" on.click={on.close()}>"Cancel"</button>
      <button
        type="button"
        class="ghost end"
        on.click={@typed = card.lines.map(line => TypedAmount(line.rounded()))}
      >
        "Put back all"
      </button>
    </footer>
  </form>
}

fn read_all(typed: [TypedAmount], card: Card) -> List<Amount?> {
  List.filled_by(typed.size, at => typed[at].read_as(card.lines[at].amount))
}

view Forecast(id: Text, version: Version, amounts: List<Amount>) {
  live answer = Server.adjusting.forecast(id, version, amounts)

  if @answer.failure is some(refusal) {
    <span class="danger">{refusal.message}</span>
  } else if @answer is some(forecast) {
    <span class="row">"If you save this:" <StatusBadge status={forecast.status}/></span>
    <small class="muted">{forecast.reason}</small>
  }
}

// These are in eighths of a teaspoon.
const parts_of_a_cup: List<(Int, Text)> = [
  (96, "¼"), (128, "⅓"), (192, "½"), (256, "⅔"), (288, "¾"),
]

const teaspoons: List<Int> = [1, 2, 4, 6, 8, 10, 12, 14, 16, 18, 20, 22]

view AmountFields(line: Line, edit typed: TypedAmount) {
  live name = line.ingredient.name

  <li class.in-cups={line.amount is :spooned(_)}>
    <div>
      <b>{@name}</b>
      <small class="muted">"Rounds to {line.rounded().text()}"</small>
    </div>
    if @typed.read_as(line.amount) != line.rounded() {
      <button
        type="button"
        class="small"
        aria-label="Put back {@name}"
        on.click={@typed = TypedAmount(line.rounded())}
      >
        "Put back"
      </button>
    }
    <div class="amount-fields">
      match line.amount {
        :weighed(_) => {
          <label class="input">
            <input aria-label="Grams of {@name}" inputmode="decimal" value={edit @typed.number}/>
            <span>"g"</span>
          </label>
        }
        :counted(_) => {
          <input aria-label="Number of {@name}" inputmode="numeric" value={edit @typed.number}/>
        }
        :spooned(_) => <SpoonFields name={@name} typed={edit @typed}/>
      }
    </div>
  </li>
}

view SpoonFields(name: Text, edit typed: TypedAmount) {
  <label class="input">
    <input aria-label="Whole cups of {name}" inputmode="numeric" value={edit @typed.number}/>
    <span>"cups"</span>
  </label>
  <select aria-label="Part of a cup of {name}" value={edit @typed.in_part_cup}>
    <option value="0">"0 cup"</option>
    for (eighths, part) in parts_of_a_cup key eighths {
      <option value="{eighths}">"{part} cup"</option>
    }
  </select>
  <select aria-label="Tablespoons of {name}" value={edit @typed.in_tablespoons}>
    for count in 0..=3 { <option value="{count * tablespoon}">"{count} tbsp"</option> }
  </select>
  <select aria-label="Teaspoons of {name}" value={edit @typed.in_teaspoons}>
    <option value="0">"0 tsp"</option>
    for eighths in teaspoons {
      <option value="{eighths}">{Amount.spooned(eighths).text()}</option>
    }
  </select>
}

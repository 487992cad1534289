// A ratio on a dial. The dial is centered on the successful test, or on the recipe as it's written
// if there's none, and the band is the author's tolerance.
import ../../share/amount { tenths_text }
import ../../share/percent
import ../../src/inspection { Gauge }

pub view RatioGauge(gauge: Gauge) {
  live drift = gauge.tested?.drift else gauge.written.drift
  live is_over = @drift.abs() > gauge.tolerance
  live center = if gauge.tested is none { "as written" } else { "as tested" }

  // The dial reaches a little past the needle, however far that is.
  live reach = max(max(gauge.tolerance * 2, @drift.abs() * 6 / 5), 10)
  live allowed = "±{tenths_text(gauge.tolerance)}%"

  <li class="gauge" class.over={@is_over}>
    <div class="title">
      <h4>{gauge.name}</h4>
      <b class="number">{gauge.ratio}</b>
    </div>
    <svg
      role="img"
      aria-label="{percent.signed(@drift)} from the ratio {@center}, of {@allowed} allowed"
    >
      <rect class="track" x="0" y="9" width="100%" height="6" rx="3"/>
      <rect
        class="band"
        x="{place(-gauge.tolerance, @reach)}%"
        y="4"
        width="{F64(gauge.tolerance * 1_000 / @reach) / 10.0}%"
        height="16"
        rx="3"
      />
      <line x1="50%" x2="50%" y1="1" y2="23"/>
      <circle cx="{place(@drift, @reach)}%" cy="12" r="7"/>
    </svg>
    <p class="figures">
      <span>
        <b>{percent.signed(gauge.written.drift)}</b> " from {gauge.written.ratio} as written"
      </span>
      if gauge.tested is some(tested) {
        <span>
          <b class="decides">{percent.signed(tested.drift)}</b> " from {tested.ratio} as tested"
        </span>
      }
      <span class="end">
        if @is_over { "Outside {@allowed}" } else { "Within {@allowed}" }
      </span>
    </p>
  </li>
}

// As a percentage of the dial's width.
fn place(drift: Int, reach: Int) -> F64 { F64(500 + drift * 500 / reach) / 10.0 }

// The marks that show where a version stands. Each has its own shape as well as its own color.
import icons { Icon }
import ../../share/version { Outcome, Status }

fn icon_of(status: Status) -> icons.Drawing {
  match status {
    :tested => icons.badge_check
    :covered => icons.check
    :needs_test => icons.circle_dashed
    :failed => icons.x
  }
}

pub view StatusBadge(status: Status) {
  <span class="verdict {status.name}"><Icon name={icon_of(status)}/>{status.label}</span>
}

view Mark(status: Status) {
  <span class="mark {status.name}" role="img" aria-label={status.label}>
    <Icon name={icon_of(status)}/>
  </span>
}

pub view Strip(statuses: [Status]) {
  <span class="strip">
    for at, status in statuses key at { <Mark status={status}/> }
  </span>
}

pub view Legend() {
  <p class="legend end" aria-hidden="true">
    for status in Status.all key status { <span><Mark status={status}/>{status.label}</span> }
  </p>
}

pub view OutcomeBadge(outcome: Outcome?) {
  match outcome {
    some(:worked) => <span class="verdict tested"><Icon name={icons.badge_check}/>"Worked"</span>
    some(:failed) => <span class="verdict failed"><Icon name={icons.x}/>"Didn't work"</span>
    none => <span class="verdict needs_test"><Icon name={icons.cooking_pot}/>"Cooking"</span>
  }
}

// The small marks that tell kinds of error, and standings, apart throughout the page.
import icons { Icon }
import ../rules/budget { Budget, Kind }
import ../rules/combining { Source }
import ../rules/report { Standing }
import ../rules/units { Id }
import ../wording

const cause_colors: List<Literal> = [
  "var(--cause-1)", "var(--cause-2)", "var(--cause-3)", "var(--cause-4)", "var(--cause-5)",
]

pub fn cause_color(budget: Budget, cause: Id) -> Literal {
  cause_colors[(budget.causes.keys().find(cause) else 0) % cause_colors.size]
}

pub fn source_color(budget: Budget, source: Source) -> Literal {
  match source {
    :fixed => "var(--fixed)"
    :random => "var(--random)"
    :shared(cause, _) => cause_color(budget, cause)
  }
}

pub fn kind_color(budget: Budget, kind: Kind) -> Literal {
  if kind is :contribution(it) { source_color(budget, it.source) } else { "var(--grouping)" }
}

pub view KindIcon(budget: Budget, kind: Kind) {
  name = match kind {
    :contribution(it) if it.source is :fixed => icons.plus
    :contribution(it) if it.source is :random => icons.activity
    :contribution(_) => icons.link_2
    :group => icons.folder
    :stage(_) => icons.funnel
  }

  <span class="kind-icon" style.color={kind_color(budget, kind)}><Icon name={name}/></span>
}

pub view StandingMark(standing: Standing) {
  <span
    class="status"
    class.success={standing is :within(_)}
    class.danger={standing is :over(_)}
    class.warning={standing is :beyond_room(_)}
  >
    {wording.standing(standing)}
  </span>
}

// The badges that say where a measure or a problem stands.
import ../../share/standing { Standing }

pub view StandingBadge(standing: Standing) {
  <span class="badge {standing.tone}">{standing.label}</span>
}

pub fn problem_status(is_open: Bool) -> Text {
  if is_open { "Open" } else { "Closed" }
}

pub view ProblemBadge(is_open: Bool) {
  <span class="badge" class.danger={is_open}>{problem_status(is_open)}</span>
}

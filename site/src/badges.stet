// The badges that say where a measure or a problem stands.
import ../../share/standing { Standing }

pub view StandingBadge(standing: Standing) {
  <span class="badge {standing.tone}">{standing.label}</span>
}

pub view ProblemBadge(is_open: Bool) {
  if is_open {
    <span class="badge danger">"Open"</span>
  } else {
    <span class="badge">"Closed"</span>
  }
}

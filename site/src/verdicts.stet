// How a verdict is put into words and colors.
import ../../share/fit { Verdict }

pub table label(verdict: Verdict) -> Str {
  :waiting  => "No version yet"
  :blocked  => "Missing needs"
  :ready    => "Ready to switch"
  :switched => "Switched"
}

pub view VerdictBadge(verdict: Verdict) {
  <span class="verdict {verdict.name}">{label(verdict)}</span>
}

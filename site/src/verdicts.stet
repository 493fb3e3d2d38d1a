// How a verdict is put into words and colors.
import ../../share/fit { Verdict }

table label(verdict: Verdict) -> Text {
  :waiting         => "No version yet"
  :blocked         => "Missing needs"
  :staying(number) => "Staying on version {number}"
  :ready           => "Ready to switch"
  :switched        => "Switched"
}

// A verdict without its number. Its name is a class in style.css, and it sorts from worst to best.
pub type Tone = waiting | blocked | staying | ready | switched

pub table tone(verdict: Verdict) -> Tone {
  :waiting    => :waiting
  :blocked    => :blocked
  :staying(_) => :staying
  :ready      => :ready
  :switched   => :switched
}

pub view VerdictBadge(verdict: Verdict) {
  <span class="verdict {tone(verdict).name}">{label(verdict)}</span>
}

// Answers as text, so that a test can give one of any size on a single line.

import digitsets { Audit, DigitSet }
import ./numbers { nat }

pub fn summary(audit: Audit) -> Text {
  first = if audit.first_miss is some(miss) { "{miss.code} to {miss.typed}" } else { "none" }
  "{audit.missed} of {audit.mistakes}, {first}"
}

// Counts a set of codes. The bound is far above any width in the tests, so that a stray member
// that's too long is counted too.
pub fn member_count(set: DigitSet) -> Text { "{set.count(0, nat(10).pow(200))}" }

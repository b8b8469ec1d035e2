// The signs of trouble that a lid check can report.

pub table Sign | label: Str    | title: Str {
  smell        | "a bad smell" | "A bad smell"
  wet          | "too wet"     | "Too wet"
  flies        | "flies"       | "Flies"
}

// Which of them were seen, in the order of `Sign.all`.
pub type Signs = [Bool; 3]

pub const no_signs: Signs = [false, false, false]

// Which of the designs that were replaced are kept.
import ./design { Design }
import ./samples

pub const most_kept = 5

// The samples can always be started again, so there's no work in them to lose.
pub fn is_untouched(design: Design) -> Bool {
  design == samples.example() or design == samples.blank()
}

// The designs are newest first.
pub fn with_newest(kept: [Design], replaced: Design) -> List<Design> {
  spec others = kept.filter(design => design != replaced)
  claim result.size == min(others.size + 1, 5) and result[0] == replaced
  claim every i in 1..result.size { result[i] == others[i - 1] and result[i] != replaced }

  // Nothing is lost but the oldest of five, and that only to make room for a new one.
  claim every i, design in kept { result.has(design) or i >= 4 }
  claim if kept.size <= 5 and kept.has(replaced) {
    every design in kept { result.has(design) }
  }

  var designs = kept.filter(design => design != replaced)
  designs.insert(0, replaced)
  designs.truncate(most_kept)
  designs
}

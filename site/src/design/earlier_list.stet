// Which designs go in the list of earlier ones, and for how long.
import ./design { Design }
import ./samples

pub const most_earlier = 5

// The samples can always be started again, so there's no work in them to lose.
pub fn is_untouched(design: Design) -> Bool {
  design == samples.example() or design == samples.blank()
}

// The designs are newest first.
pub fn with_newest(earlier: [Design], newest: Design) -> List<Design> {
  spec others = earlier.filter(design => design != newest)
  claim result.size == min(others.size + 1, 5) and result[0] == newest
  claim every i in 1..result.size { result[i] == others[i - 1] and result[i] != newest }

  // Nothing is lost but the oldest of five, and that only to make room for a new one.
  claim every i, design in earlier { result.has(design) or i >= 4 }
  claim if earlier.size <= 5 and earlier.has(newest) {
    every design in earlier { result.has(design) }
  }

  var designs = earlier.filter(design => design != newest)
  designs.insert(0, newest)
  designs.truncate(most_earlier)
  designs
}

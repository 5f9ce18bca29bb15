// What tells the sheets of a box in pieces apart.
import ../box/carton { Carton }

// A box in one piece goes by the name alone.
pub fn title(carton: Carton, name: Str, piece: Int) -> Text {
  if carton.split == :one { name } else { "{name}, piece {piece} of {carton.split.count}" }
}

// What tells the sheets of a box in pieces apart.
import ../box/carton { Carton }
import ../geometry/plane { Rect, point, rect }
import ./drawing { Drawing, Ink }
import ./font { Font }
import ./position { Frame }
import ./scheme { black }

const type_size = 3500

// A box in one piece goes by the name alone.
pub fn title(carton: Carton, name: Str, piece: Int) -> Text {
  if carton.split == :one { name } else { "{name}, piece {piece} of {carton.split.count}" }
}

// The words, upright in the middle of the strip.
pub fn lettered(words: Str, strip: Rect) -> List<Ink> {
  require strip.width() >= 0 and strip.height() >= 0
  claim every ink in result { ink.is_in(strip) }

  drawn = Drawing([Ink { color: black, shape: Font.plain.write(words, type_size, point(0, 0)) }])
  fitted = drawn.shrunk(drawn.scale_to_fit(strip.width(), strip.height()))
  left = strip.left + (strip.width() - fitted.width) / 2
  top = strip.top + (strip.height() - fitted.height) / 2
  Frame { area: rect(left, top, fitted.width, fitted.height), up: :top }.carry(fitted)
}

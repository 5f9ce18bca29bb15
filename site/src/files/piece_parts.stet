// What all the sheets of one piece have in common. The PDF and the SVG files each write it once.
import ../art/drawing { Ink }
import ../box/die { Marking }
import ../design/design { Design }
import ../design/piece_ink { shared_inks }
import ../geometry/plane { Rect }
import ../geometry/shape { Shape }

pub data PieceParts { page: Rect, inks: List<Ink>, markings: Map<Marking, Shape> }

// They're in order, under each piece's number.
pub fn parts_by_piece(design: Design) -> Map<Int, PieceParts> {
  carton = design.carton()
  Map.of(carton.pieces(), piece => {
    markings = Map.of(Marking.all, marking => (marking, die.marking(carton, piece, marking)))
    (piece, PieceParts { page: design.page(piece), inks: shared_inks(design, piece), markings })
  })
}

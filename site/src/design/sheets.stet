// The sheets that a run is printed on.
import ./design { Design }

// One piece of one box, which is printed on a sheet of its own.
pub data Sheet { serial: Text, piece: Int }

// They go box by box, with each box's pieces in order.
pub fn sheets_of(design: Design) -> List<Sheet> {
  spec pieces = design.carton().split.count
  claim result.size == design.run.count * pieces
  claim every box in 0..design.run.count {
    every piece in 1..=pieces {
      result[box * pieces + piece - 1] == Sheet { serial: design.run.serial(box), piece }
    }
  }

  // No box gets a piece twice.
  claim every later in 0..result.size {
    every earlier in 0..later { result[earlier] != result[later] }
  }

  (serials, count) = (design.run.serials(), design.carton().split.count)
  List.filled_by(serials.size * count, i => Sheet {
    serial: serials[i / count],
    piece: i % count + 1,
  })
}

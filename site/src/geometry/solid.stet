// Geometry of the folded box, in micrometers. Seen from the front, x runs to the right, y runs down
// and z runs away to the back.
import ./plane { Side }

pub type Direction = right | left | down | up | back | front

pub table Direction.opposite(self) -> Direction {
  :right => :left
  :left  => :right
  :down  => :up
  :up    => :down
  :back  => :front
  :front => :back
}

pub data Point3 { x: Int, y: Int, z: Int }

pub fn point3(x: Int, y: Int, z: Int) -> Point3 { Point3 { x, y, z } }

pub fn Point3.moved(self, toward: Direction, distance: Int) -> Point3 {
  match toward {
    :right => point3(@x + distance, @y, @z)
    :left => point3(@x - distance, @y, @z)
    :down => point3(@x, @y + distance, @z)
    :up => point3(@x, @y - distance, @z)
    :back => point3(@x, @y, @z + distance)
    :front => point3(@x, @y, @z - distance)
  }
}

// How far along this point is in a direction.
pub fn Point3.reach(self, toward: Direction) -> Int {
  match toward {
    :right => @x
    :left => -@x
    :down => @y
    :up => -@y
    :back => @z
    :front => -@z
  }
}

// How a slab of card lies: where the sheet's x and y have ended up, and where its plain side
// faces.
pub data Lie { across: Direction, down: Direction, inward: Direction }

pub fn Lie.toward(self, side: Side) -> Direction {
  match side {
    :top => @down.opposite()
    :right => @across
    :bottom => @down
    :left => @across.opposite()
  }
}

// The side of the slab that points this way, which has to be a way along the card.
pub fn Lie.side_toward(self, direction: Direction) -> Side {
  if direction == @across { return :right }
  if direction == @down { return :bottom }
  if direction == @across.opposite() { :left } else { :top }
}

// The lie of a slab that's hinged on one side of this one, and is folded a right angle away from
// the print.
pub fn Lie.folded_at(self, side: Side) -> Lie {
  inward = @toward(side).opposite()
  match side {
    :top => Lie { across: @across, down: @inward.opposite(), inward }
    :right => Lie { across: @inward, down: @down, inward }
    :bottom => Lie { across: @across, down: @inward, inward }
    :left => Lie { across: @inward.opposite(), down: @down, inward }
  }
}

pub data Cuboid { low: Point3, high: Point3 }

pub fn Cuboid.size(self) -> Point3 { point3(@high.x - @low.x, @high.y - @low.y, @high.z - @low.z) }

pub fn Cuboid.center(self) -> Point3 {
  point3((@low.x + @high.x) / 2, (@low.y + @high.y) / 2, (@low.z + @high.z) / 2)
}

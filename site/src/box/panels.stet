// The panels that a box is made of, which is hinged to which, and which piece each is on.
import json { Json }
import ../geometry/plane { Side }
import ../geometry/solid { Direction }

pub table Style | label: Str {
  tuck          | "Tuck box"
  sleeve        | "Sleeve"
}

pub Style is Json

// How many pieces a box is cut in, from the fewest.
pub table Split | count: Int {
  one           | 1
  two           | 2
  four          | 4
}

// The outside of the folded box. `up` is where the top of upright text points. The top face reads
// from the front, and so does the bottom face once the box is tipped onto its back.
pub table Face | label: Str | outward: Direction | up: Direction {
  front        | "Front"    | :front             | :up
  right        | "Right"    | :right             | :up
  back         | "Back"     | :back              | :up
  left         | "Left"     | :left              | :up
  top          | "Top"      | :up                | :back
  bottom       | "Bottom"   | :down              | :front
}

pub Face is Json

pub table Panel     | label: Str {
  front             | "Front"
  right             | "Right"
  back              | "Back"
  left              | "Left"
  top               | "Top"
  bottom            | "Bottom"
  glue_tab          | "Glue tab"
  second_tab        | "Glue tab"
  third_tab         | "Glue tab"
  fourth_tab        | "Glue tab"
  top_tuck          | "Tuck flap"
  bottom_tuck       | "Tuck flap"
  top_left_dust     | "Dust flap"
  top_right_dust    | "Dust flap"
  bottom_left_dust  | "Dust flap"
  bottom_right_dust | "Dust flap"
}

pub table Face.panel(self) -> Panel {
  :front  => :front
  :right  => :right
  :back   => :back
  :left   => :left
  :top    => :top
  :bottom => :bottom
}

// A flap is no face: it's glued or hidden once the box is closed.
pub fn Panel.face(self) -> Face? { Face.all.first_where(face => face.panel() == self) }

pub fn Panel.is_tab(self) -> Bool { self is :glue_tab | :second_tab | :third_tab | :fourth_tab }

// A sleeve is open at its left and right.
pub fn Style.has(self, panel: Panel) -> Bool {
  self == :tuck or panel is :front | :back | :top | :bottom or panel.is_tab()
}

// There are as many seams as pieces, and each has a tab.
pub table Split.has(self, panel: Panel) -> Bool {
  :one         | :second_tab               => false
  :one or :two | :third_tab or :fourth_tab => false
  _            | _                         => true
}

pub fn Style.faces(self) -> List<Face> { Face.all.filter(face => @has(face.panel())) }

// `side` is the side of the parent that the panel hangs from, on the flat sheet.
pub data Hinge { parent: Panel, side: Side }

fn hung(parent: Panel, side: Side) -> Hinge? { Hinge { parent, side } }

// Everything hangs from the front in the end. The tuck box's lids open opposite ways, which the
// trade calls a reverse tuck end. A joint is a crease, unless a seam runs along it.
pub table Style.joint(self, panel: Panel) -> Hinge? {
  :tuck   | :left              => hung(:front, :left)
  :tuck   | :right             => hung(:front, :right)
  :tuck   | :back              => hung(:right, :right)
  :tuck   | :glue_tab          => hung(:back, :right)
  :tuck   | :second_tab        => hung(:front, :right)
  :tuck   | :third_tab         => hung(:front, :left)
  :tuck   | :fourth_tab        => hung(:back, :left)
  :tuck   | :top               => hung(:back, :top)
  :tuck   | :top_tuck          => hung(:top, :top)
  :tuck   | :bottom            => hung(:front, :bottom)
  :tuck   | :bottom_tuck       => hung(:bottom, :bottom)
  :tuck   | :top_left_dust     => hung(:left, :top)
  :tuck   | :bottom_left_dust  => hung(:left, :bottom)
  :tuck   | :top_right_dust    => hung(:right, :top)
  :tuck   | :bottom_right_dust => hung(:right, :bottom)
  :sleeve | :top               => hung(:front, :left)
  :sleeve | :back              => hung(:top, :left)
  :sleeve | :bottom            => hung(:front, :right)
  :sleeve | :glue_tab          => hung(:bottom, :right)
  :sleeve | :second_tab        => hung(:top, :right)
  :sleeve | :third_tab         => hung(:bottom, :left)
  :sleeve | :fourth_tab        => hung(:top, :left)
  _       | _                  => none
}

// The wall that a tab is glued inside.
pub table Style.wall_over(self, tab: Panel) -> Panel? {
  :tuck   | :glue_tab or :third_tab    => :left
  :tuck   | :second_tab or :fourth_tab => :right
  :sleeve | :glue_tab or :fourth_tab   => :back
  :sleeve | :second_tab or :third_tab  => :front
  _       | _                          => none
}

// Lids, flaps and tabs stay on their walls, however the box is split.
pub table Style.wall_of(self, panel: Panel) -> Panel {
  :tuck   | :bottom or :bottom_tuck or :second_tab or :third_tab => :front
  :tuck   | :top or :top_tuck or :glue_tab or :fourth_tab => :back
  :tuck   | :top_left_dust or :bottom_left_dust   => :left
  :tuck   | :top_right_dust or :bottom_right_dust => :right
  :sleeve | :glue_tab or :third_tab               => :bottom
  :sleeve | :second_tab or :fourth_tab            => :top
  _       | _                                     => panel
}

// Pieces are numbered from 1, going round the box.
pub table Split.piece_with(self, wall: Panel) -> Int {
  :one  | _                          => 1
  :two  | :left or :front or :bottom => 1
  :two  | _                          => 2
  :four | :front                     => 1
  :four | :right or :bottom          => 2
  :four | :back                      => 3
  :four | _                          => 4
}

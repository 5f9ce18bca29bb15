// The panels that a box is made of, which is hinged to which, and which piece each is on.
import json { Json }
import ../geometry/plane { Side }
import ../geometry/solid { Direction }

pub table Style | label: Str {
  tuck          | "Tuck box"
  sleeve        | "Sleeve"
}

pub Style is Json

// How many pieces a box is cut in, from the fewest.
pub table Split | count: Int {
  one           | 1
  two           | 2
  four          | 4
}

// The outside of the folded box. `up` is where the top of upright text points. The top face reads
// from the front, and so does the bottom face once the box is tipped onto its back.
pub table Face | label: Str | outward: Direction | up: Direction {
  front        | "Front"    | :front             | :up
  right        | "Right"    | :right             | :up
  back         | "Back"     | :back              | :up
  left         | "Left"     | :left              | :up
  top          | "Top"      | :up                | :back
  bottom       | "Bottom"   | :down              | :front
}

pub Face is Json

// A glue tab is named for the two walls whose seam it closes. The first four are a tuck box's, and
// the others a sleeve's.
pub table Panel     | label: Str {
  front             | "Front"
  right             | "Right"
  back              | "Back"
  left              | "Left"
  top               | "Top"
  bottom            | "Bottom"
  back_left_tab     | "Glue tab"
  front_right_tab   | "Glue tab"
  front_left_tab    | "Glue tab"
  back_right_tab    | "Glue tab"
  back_bottom_tab   | "Glue tab"
  front_top_tab     | "Glue tab"
  front_bottom_tab  | "Glue tab"
  back_top_tab      | "Glue tab"
  top_tuck          | "Tuck flap"
  bottom_tuck       | "Tuck flap"
  top_left_dust     | "Dust flap"
  top_right_dust    | "Dust flap"
  bottom_left_dust  | "Dust flap"
  bottom_right_dust | "Dust flap"
}

pub table Face.panel(self) -> Panel {
  :front  => :front
  :right  => :right
  :back   => :back
  :left   => :left
  :top    => :top
  :bottom => :bottom
}

// A flap is no face: it's glued or hidden once the box is closed.
pub fn Panel.face(self) -> Face? { Face.all.first_where(face => face.panel() == self) }

pub fn Panel.is_tab(self) -> Bool { @is_tuck_box_tab() or @is_sleeve_tab() }

fn Panel.is_tuck_box_tab(self) -> Bool {
  self is :back_left_tab | :front_right_tab | :front_left_tab | :back_right_tab
}

fn Panel.is_sleeve_tab(self) -> Bool {
  self is :back_bottom_tab | :front_top_tab | :front_bottom_tab | :back_top_tab
}

// A sleeve is open at its left and right.
pub fn Style.has(self, panel: Panel) -> Bool {
  match self {
    :tuck => not panel.is_sleeve_tab()
    :sleeve => panel is :front | :back | :top | :bottom or panel.is_sleeve_tab()
  }
}

// There are as many seams as pieces, and each has a tab.
pub table Split.has(self, panel: Panel) -> Bool {
  :one         | :front_right_tab or :front_top_tab   => false
  :one or :two | :front_left_tab or :front_bottom_tab => false
  :one or :two | :back_right_tab or :back_top_tab     => false
  _            | _                                    => true
}

pub fn Style.faces(self) -> List<Face> { Face.all.filter(face => @has(face.panel())) }

// `side` is the side of the parent that the panel hangs from, on the flat sheet.
pub data Hinge { parent: Panel, side: Side }

fn hung(parent: Panel, side: Side) -> Hinge? { Hinge { parent, side } }

// Everything hangs from the front in the end. The tuck box's lids open opposite ways, which the
// trade calls a reverse tuck end. A joint is a crease, unless a seam runs along it.
pub table Style.joint(self, panel: Panel) -> Hinge? {
  :tuck   | :left              => hung(:front, :left)
  :tuck   | :right             => hung(:front, :right)
  :tuck   | :back              => hung(:right, :right)
  :tuck   | :back_left_tab     => hung(:back, :right)
  :tuck   | :front_right_tab   => hung(:front, :right)
  :tuck   | :front_left_tab    => hung(:front, :left)
  :tuck   | :back_right_tab    => hung(:back, :left)
  :tuck   | :top               => hung(:back, :top)
  :tuck   | :top_tuck          => hung(:top, :top)
  :tuck   | :bottom            => hung(:front, :bottom)
  :tuck   | :bottom_tuck       => hung(:bottom, :bottom)
  :tuck   | :top_left_dust     => hung(:left, :top)
  :tuck   | :bottom_left_dust  => hung(:left, :bottom)
  :tuck   | :top_right_dust    => hung(:right, :top)
  :tuck   | :bottom_right_dust => hung(:right, :bottom)
  :sleeve | :top               => hung(:front, :left)
  :sleeve | :back              => hung(:top, :left)
  :sleeve | :bottom            => hung(:front, :right)
  :sleeve | :back_bottom_tab   => hung(:bottom, :right)
  :sleeve | :front_top_tab     => hung(:top, :right)
  :sleeve | :front_bottom_tab  => hung(:bottom, :left)
  :sleeve | :back_top_tab      => hung(:top, :left)
  _       | _                  => none
}

// The wall that a tab is glued inside.
pub table Panel.wall_over(self) -> Panel? {
  :back_left_tab or :front_left_tab   => :left
  :back_right_tab or :front_right_tab => :right
  :back_bottom_tab or :back_top_tab   => :back
  :front_bottom_tab or :front_top_tab => :front
  else                                => none
}

// Lids, flaps and tabs stay on their walls, however the box is split.
pub table Style.wall_of(self, panel: Panel) -> Panel {
  :tuck   | :bottom or :bottom_tuck               => :front
  :tuck   | :front_left_tab or :front_right_tab   => :front
  :tuck   | :top or :top_tuck                     => :back
  :tuck   | :back_left_tab or :back_right_tab     => :back
  :tuck   | :top_left_dust or :bottom_left_dust   => :left
  :tuck   | :top_right_dust or :bottom_right_dust => :right
  :sleeve | :back_bottom_tab or :front_bottom_tab => :bottom
  :sleeve | :back_top_tab or :front_top_tab       => :top
  _       | _                                     => panel
}

// Pieces are numbered from 1, going round the box.
pub table Split.piece_with(self, wall: Panel) -> Int {
  :one  | _                          => 1
  :two  | :left or :front or :bottom => 1
  :two  | _                          => 2
  :four | :front                     => 1
  :four | :right or :bottom          => 2
  :four | :back                      => 3
  :four | _                          => 4
}

// Turns a depth on the dipstick into liters.
import json { Json }
import math { pi }
import ./water { Liters }

// A cube with the longest sides holds just as much as Liters allows.
pub type Centimeters = F64 where 0.0 <= it <= 10_000.0, "must be from 0 to 10,000 cm"

// Every measurement is of the inside, and a depth is from the floor to the overflow.
pub type Shape =
  | box(Cuboid)
  | upright_cylinder(UprightCylinder)
  | lying_cylinder(LyingCylinder)
  | measured(Marks)

pub Shape is Json

pub data Cuboid { length_cm: Centimeters, width_cm: Centimeters, depth_cm: Centimeters }
pub data UprightCylinder { diameter_cm: Centimeters, depth_cm: Centimeters }
pub data LyingCylinder { diameter_cm: Centimeters, length_cm: Centimeters }

// What an irregular tank holds at some depth. The last mark is the overflow.
pub data Mark { depth_cm: Centimeters, liters: Liters }
pub type Marks = List<Mark> where is_rising(it), "must list depths and liters that rise from 0"

const floor = Mark { depth_cm: 0.0, liters: 0 }

// The floor's own mark may be listed first, or left out.
fn is_rising(marks: [Mark]) -> Bool {
  var below = floor
  for i, mark in marks {
    if i == 0 and mark == floor { continue }
    if mark.depth_cm <= below.depth_cm or mark.liters <= below.liters { return false }
    below = mark
  }

  below != floor
}

pub fn Shape.full_depth(self) -> Centimeters {
  match self {
    :box(tank) => tank.depth_cm
    :upright_cylinder(tank) => tank.depth_cm
    :lying_cylinder(tank) => tank.diameter_cm
    :measured(marks) => marks[marks.size - 1].depth_cm
  }
}

pub fn Shape.capacity(self) -> Liters { @liters_at(@full_depth()) }

// The tank is empty at any depth below its floor, and full at any above its overflow.
pub fn Shape.liters_at(self, depth_cm: F64) -> Liters {
  depth = min(depth_cm, @full_depth())
  if depth <= 0.0 { return 0 }
  liters = match self {
    :box(tank) => tank.length_cm * tank.width_cm * depth / 1000.0
    :upright_cylinder(tank) => pi * (tank.diameter_cm / 2.0).powi(2) * depth / 1000.0
    :lying_cylinder(tank) => segment_area(tank.diameter_cm, depth) * tank.length_cm / 1000.0
    :measured(marks) => interpolate(marks, depth)
  }

  liters.round().to_int() else panic("a tank's measurements are finite")
}

// The area of a circle that's below this depth.
fn segment_area(diameter: F64, depth: F64) -> F64 {
  angle = 2.0 * (1.0 - 2.0 * depth / diameter).acos()
  diameter * diameter * (angle - angle.sin()) / 8.0
}

fn interpolate(marks: [Mark], depth: F64) -> F64 {
  below = marks.last_where(mark => mark.depth_cm < depth) else floor
  above = marks.first_where(mark => mark.depth_cm >= depth) else panic("the depth is in the tank")
  share = (depth - below.depth_cm) / (above.depth_cm - below.depth_cm)
  F64(below.liters) + share * F64(above.liters - below.liters)
}

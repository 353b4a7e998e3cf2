// Why a vessel's measurements can't be drawn.
import ./geometry { Point }
import ./outline { Source }

pub table Problem   | title: Str                                    | advice: Str {
  too_few_readings  | "Not enough readings yet"                     | "A drawing needs two readings at different heights."
  out_of_order      | "The readings are out of order"               | "The highest has to come first, and the lowest last, except that a flange with a blank wall may hang lower if the base is Missing. For a forgotten reading, choose Sort by height."
  repeated          | "A point is measured twice"                   | "Two readings have the same height and radius. Remove one."
  wall_needed       | "A wall thickness is missing"                 | "The top reading needs one, and so does the lowest part of the wall."
  long_blank_run    | "A wall thickness is missing"                 | "A thickness is needed here. Walls can only be blank for a drop of ten times the wall just before them, as on a flange, a cordon or a foot."
  past_axis         | "The wall is thicker than the vessel is wide" | "Its inside reaches the center line. Check the radius and the thickness."
  above_rim         | "The wall stands higher than the rim"         | "Check the thickness of the reading just under the rim."
  base_too_large    | "The base doesn't fit"                        | "Its floor has to be below the rim, and its foot narrower than the lowest radius."
  lost_too_wide     | "The lost floor is wider than the base"       | "“Floor lost within radius” can't be greater than the last reading's radius."
  groove_off_wall   | "A groove is off the wall"                    | "It has to lie between the highest and the lowest reading."
  groove_on_reading | "A groove would cut away a reading"           | "Move it so that the reading is at its edge, or clear of it."
  grooves_overlap   | "Two grooves overlap"                         | "Move one of them, or make it narrower."
  band_off_wall     | "A band is off the wall"                      | "It has to lie between the top reading and the lowest."
  bands_overlap     | "Two bands overlap"                           | "They may touch, but can't share any more of the wall. Change the heights of one."
  crossed           | "The inside crosses the outside"              | "Check the radius and the thickness here, and the depth of any groove."
  tangled           | "The outline runs into itself"                | "Check the order of the readings here. Right beside an angle, leave the wall blank."
}

pub data Fault {
  problem: Problem,
  // The measurement to look at first.
  source: Source? = none,
  // The outline that was turned down and where it went wrong, if things got that far.
  attempt: List<Point> = [],
  at: Point? = none,
}

// Finds the measurement that a pointer is on, in the preview or on a plate.
import ../rules/artwork { Projection }
import ../rules/figure { Figure }
import ../rules/finding
import ../rules/geometry { micrometers_per_mm }
import ../rules/outline { Source }

// A place on a drawing's paper, in millimeters from its top left corner.
pub data Aim { x: F64, y: F64 }

// The paper has this size, and fills the element that heard the event.
pub fn Aim.new(pointer: PointerEvent, width: F64, height: F64) -> Aim {
  Aim { x: pointer.x * width / pointer.width, y: pointer.y * height / pointer.height }
}

// `reach` is how far from a line the pointer may be, in millimeters on the paper.
pub fn Aim.finds(
  self,
  drawn: Figure,
  marks: Figure,
  projection: Projection,
  reach: F64,
) -> Source? {
  micrometers = reach * projection.reduction * F64(micrometers_per_mm)
  finding.source_at(drawn, marks, projection.on_vessel(@x, @y), micrometers)
}

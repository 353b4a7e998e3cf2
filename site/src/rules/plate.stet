// Everything that's printed on one plate, in millimeters from the paper's top left corner.
import markup
import ./artwork { Projection, Shape }
import ./assemblage { Paper, Scale }
import ./decoration
import ./report { Entry, Report, margin, number_height, padding, placeholder_size }

pub table Anchor | word: Literal {
  start          | "start"
  middle         | "middle"
}

pub data Label { text: Text, x: F64, y: F64, anchor: Anchor = :middle, size: F64 = 3.4 }

pub data Plate { number: Int, paper: Paper, shapes: List<Shape> = [], labels: List<Label> = [] }

pub const font: Literal = "Helvetica, Arial, sans-serif"

pub fn Plate.new(whole: Report, number: Int) -> Plate {
  // It draws each entry on its list once, in order and at the report's scale, and no other.
  spec listed = whole.on_plate(number)
  claim Plate.add_entry.calls.size == listed.size
  claim before Plate.add_entry(entry: added, scale: used) {
    listed.get(Plate.add_entry.calls.size) is some(next)
      and identical(added, next)
      and used == whole.scale
  }

  // The caption and the bar are given that same scale.
  claim before Plate.add_caption(scale: named) { named == whole.scale }
  claim before Plate.add_scale_bar(scale: shown) { shown == whole.scale }
  claim result.number == number

  var plate = Plate { number, paper: whole.settings.paper }
  entries = whole.on_plate(number)
  for entry in entries { plate.add_entry(entry, whole.scale) }
  plate.add_caption(whole.settings.title, entries, whole.scale)
  plate.add_scale_bar(whole.scale)
  plate
}

fn axis_of(entry: Entry) -> F64 {
  F64(margin + entry.slot.left) + F64(entry.slot.size.width) / 2.0
}

// Where a drawing goes, or none if it was rejected.
pub fn projection_of(entry: Entry, scale: Scale) -> Projection? {
  :drawn(drawn) = entry.outcome else return none
  top = Projection {
    x: axis_of(entry),
    y: F64(margin + entry.slot.top + padding),
    reduction: F64(scale.reduction),
  }

  Projection { ..top, y: top.y + top.length(drawn.bounds.high) }
}

pub fn entry_at(whole: Report, number: Int, x: F64, y: F64) -> Entry? {
  (across, down) = (x.to_int_clamped() - margin, y.to_int_clamped() - margin)
  whole.on_plate(number).first_where(entry => {
    entry.slot.left <= across < entry.slot.right() and entry.slot.top <= down < entry.slot.bottom()
  })
}

fn Plate.add_entry(edit self, entry: Entry, scale: Scale) {
  // The marks are this vessel's, and are as coarse as this plate's scale needs.
  claim before decoration.of(pot, outcome, used) {
    pot == entry.vessel and identical(outcome, entry.outcome) and used == scale
  }

  (axis, foot) = (axis_of(entry), F64(margin + entry.slot.bottom() - padding - number_height))
  @labels.push(Label { text: "{entry.number}", x: axis, y: foot + 5.5, size: 4.0 })
  if entry.outcome is :drawn(drawn) and projection_of(entry, scale) is some(projection) {
    @shapes.append(artwork.shapes(drawn.figure, projection))
    @shapes.append(artwork.shapes(decoration.of(entry.vessel, entry.outcome, scale), projection))
  } else {
    side = F64(placeholder_size)
    @shapes.push(Shape {
      path: rectangle(axis - side / 2.0, foot - side, side, side),
      line_width: 0.2,
      is_dashed: true,
    })

    @labels.push(Label { text: "not drawn", x: axis, y: foot - side / 2.0 + 1.0 })
  }
}

fn Plate.add_caption(edit self, title: Str, entries: [Entry], scale: Scale) {
  (first, last) = (entries[0].number, entries[entries.size - 1].number)
  numbers = if first == last { "No. {first}" } else { "Nos. {first}–{last}" }
  (x, y) = (F64(margin), F64(@paper.height - margin))
  @labels.push(Label {
    text: "Plate {@number}. {numbers}. Scale {scale.label()}.",
    x,
    y: y - 5.5,
    anchor: :start,
  })

  if not title.is_blank() {
    // A long title is set smaller, by a generous guess at a letter's width, to stay on the paper.
    fitting = F64(@paper.width - 2 * margin) / (0.65 * F64(title.char_count()))
    @labels.push(Label { text: title, x, y, anchor: :start, size: min(fitting, 3.4) })
  }
}

table bar_centimeters(scale: Scale) -> Int {
  :full                       => 5
  :half or :third or :quarter => 10
  :fifth or :sixth            => 25
  :eighth or :tenth           => 50
  :twentieth                  => 100
  :fiftieth                   => 250
}

fn Plate.add_scale_bar(edit self, scale: Scale) {
  length = F64(bar_centimeters(scale) * 10) / F64(scale.reduction)
  (right, top) = (F64(@paper.width - margin) - 5.0, F64(@paper.height - margin) - 7.0)
  for block in 0..5 {
    path = rectangle(right - length + F64(block) * length / 5.0, top, length / 5.0, 1.5)
    @shapes.push(Shape { path, is_filled: block % 2 == 0, line_width: 0.15 })
  }

  @labels.push(Label { text: "0", x: right - length, y: top - 1.2, size: 2.8 })
  @labels.push(Label { text: "{bar_centimeters(scale)} cm", x: right, y: top - 1.2, size: 2.8 })
}

fn rectangle(x: F64, y: F64, width: F64, height: F64) -> Text {
  (left, right) = (x.to_fixed(2), (x + width).to_fixed(2))
  (top, bottom) = (y.to_fixed(2), (y + height).to_fixed(2))
  "M{left} {top}L{right} {top}L{right} {bottom}L{left} {bottom}L{left} {top}"
}

// A file that opens at its true size in a drawing or layout program.
pub fn Plate.svg(self) -> Text {
  var parts = List<Html>()
  for shape in @shapes {
    parts.push("""
      <path d="{shape.path}" fill="{shape.fill()}" stroke="#000" stroke-width="{shape.line_width}"
        stroke-dasharray="{shape.dashes()}"/>
      """)
  }

  for label in @labels {
    parts.push("""
      <text x="{label.x}" y="{label.y}" font-size="{label.size}"
        text-anchor="{label.anchor.word}">{label.text}</text>
      """)
  }

  (width, height) = (@paper.width, @paper.height)
  document: Html = """
    <svg xmlns="http://www.w3.org/2000/svg" width="{width}mm" height="{height}mm"
      viewBox="0 0 {width} {height}" stroke-linejoin="round" font-family="{font}">{parts}</svg>
    """
  document.xml()
}

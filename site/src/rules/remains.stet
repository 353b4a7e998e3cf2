// The heights at which a vessel survives. Levels are in micrometers.
import ./foot { FloorTop }
import ./vessel { Extent, Span, is_between, micrometers }

pub data Remains {
  sherds: Extent,
  // The height of a guessed floor's top. Nothing at or below it survives, whatever the sherds say.
  guessed_floor: FloorTop? = none,
} where sherds != :whole or guessed_floor is none

// Whether any part survives at this level. This uses none of the code that it judges.
pub spec fn Remains.survives_at(self, level: Int) -> Bool {
  @sherds.survives_at(level) and (if @guessed_floor is some(top) { level > top.units * 100 })
}

// A sherd that reaches a guessed floor ends just above it.
fn Remains.raised(self, level: Int) -> Int {
  if @guessed_floor is some(top) { max(level, micrometers(top) + 1) } else { level }
}

// No surviving part begins or ends between these levels, though one may do so at either.
pub spec fn Remains.has_no_edge(self, first: Int, second: Int) -> Bool {
  every edge in @edges() { not is_between(first, edge, second) }
}

pub spec fn Remains.all_survives(self, first: Int, second: Int) -> Bool {
  every level in min(first, second)..=max(first, second) { @survives_at(level) }
}

// A guess runs right up to the sherds on each side of it, so its two ends don't count.
pub spec fn Remains.none_survives(self, first: Int, second: Int) -> Bool {
  @sherds != :whole
    and (first != second or not @survives_at(first))
    and (every level in min(first, second) + 1..max(first, second) { not @survives_at(level) })
}

// Whether one surviving part reaches from one of these levels to the other.
pub fn Remains.covers(self, first: Int, second: Int) -> Bool {
  // It never bridges a gap between sherds.
  claim if result and @sherds is :parts(spans) {
    every level in min(first, second)..=max(first, second) { spans.any(span => span.has(level)) }
  }

  claim if result { @all_survives(first, second) }

  // A level line never survives by itself, with no clay just above or below it.
  claim if result { @survives_at(first - 1) or @survives_at(first + 1) }

  // Between one edge and the next, it only says no if nothing survives.
  claim if @has_no_edge(first, second) { result == @all_survives(first, second) }
  claim if @has_no_edge(first, second) and not result { @none_survives(first, second) }

  // Two sherds that don't meet are at least a tenth of a millimeter apart.
  spec low = min(first, second)
  prove if first != second and @survives_at(low) and @survives_at(low + 1) {
    if @sherds is :parts(spans) { spans.any(span => span.has(low) and span.has(low + 1)) }
  }

  :parts(spans) = @sherds else return true
  spans.any(span => @is_on(span, first) and @is_on(span, second))
}

// Whether some stretch of a span survives. A sherd that only touches its end doesn't count.
pub fn Remains.reaches_into(self, span: Span) -> Bool {
  claim result == any level in span.low() + 1..span.high() { @survives_at(level) }

  :parts(spans) = @sherds else return span.from != span.to
  prove every sherd in spans {
    lowest = max(@raised(sherd.low()), span.low())
    if lowest < min(sherd.high(), span.high()) {
      span.low() < lowest + 1 < span.high() and @survives_at(lowest + 1)
    }
  }

  spans.any(sherd => max(@raised(sherd.low()), span.low()) < min(sherd.high(), span.high()))
}

pub fn Remains.is_on(self, span: Span, level: Int) -> Bool {
  span.has(level) and @raised(level) == level
}

// The levels at which what survives may give way to what's guessed.
pub fn Remains.edges(self) -> List<Int> {
  claim every level: Int {
    if @survives_at(level) and not (@survives_at(level - 1) and @survives_at(level + 1)) {
      result.has(level)
    }
  }

  :parts(spans) = @sherds else return []
  left = spans.filter(span => @raised(span.high()) == span.high())
  left.map(span => @raised(span.low())) + left.map(span => span.high())
}

// Finds each "lost" label in the chart a spot that's clear of the markers and the other labels.
// Sizes are in pixels, and follow balance_chart.css.
import ./chart_layout { Scale }
import ./ledger { Entry }
import ./words

const chart_height = 132.0
const label_height = 14.0
const row_height = label_height + 1.0
const marker_width = 6.0

// The narrowest that the chart can be on a phone, and under a calendar that has a row for each
// month.
pub const narrow_chart = 248.0
pub const wide_chart = 715.0

pub fn text(loss: Entry) -> Text { "{words.number(loss.expired)} lost" }

// A marker or a label. Its middle is `shift` to the right of `anchor`, the night of its loss.
pub data Spot { anchor: F64, shift: F64 = 0.0, top: F64, width: F64, height: F64 }

fn Spot.left(self) -> F64 { @anchor + @shift - @width / 2.0 }
fn Spot.right(self) -> F64 { @left() + @width }
fn Spot.bottom(self) -> F64 { @top + @height }

// A wider chart moves anchors apart, so side by side, the earlier one has to be on the left.
fn Spot.is_left_of(self, other: Spot) -> Bool {
  @anchor <= other.anchor and @right() <= other.left()
}

fn Spot.is_clear_of(self, other: Spot) -> Bool {
  @bottom() <= other.top or other.bottom() <= @top or @is_left_of(other) or other.is_left_of(self)
}

fn marker_for(loss: Entry, scale: Scale, chart_width: F64) -> Spot {
  top = scale.y(loss.balance + loss.expired) * chart_height / 100.0
  Spot {
    anchor: scale.x(loss.day + 1) * chart_width / 100.0,
    top,
    width: marker_width,
    height: scale.y(loss.balance) * chart_height / 100.0 - top,
  }
}

// A spot for each loss's label, which will do for any chart that's at least this wide.
pub fn place(losses: [Entry], scale: Scale, chart_width: F64) -> List<Spot> {
  var taken = losses.map(loss => marker_for(loss, scale, chart_width))
  for i, loss in losses {
    width = 7.0 * F64(text(loss).char_count()) + 6.0
    taken.push(nearest_free(taken[i], width, taken, chart_width))
  }

  taken[losses.size..]
}

// The first free spot, going straight up from this one.
fn Spot.lifted(take self, taken: [Spot]) -> Spot {
  var in_line = taken.filter(other => not @is_left_of(other) and not other.is_left_of(self))
  in_line.sort_with((a, b) => a.top > b.top)
  for other in in_line {
    if not @is_clear_of(other) { @top = other.top - row_height }
  }

  self
}

// A label goes above its marker, unless there's a nearer spot beside it.
fn nearest_free(marker: Spot, width: F64, taken: [Spot], chart_width: F64) -> Spot {
  var beside = Spot { ..marker, width, height: label_height }
  middle = marker.anchor.clamp(width / 2.0, chart_width + marker_width - width / 2.0)
  best = Spot { ..beside, shift: middle - marker.anchor, top: marker.top - row_height }
  above = best.lifted(taken)

  while beside.top - marker.top < best.top - above.top and beside.bottom() <= chart_height {
    for side in [1.0, -1.0] {
      beside.shift = side * ((marker_width + width) / 2.0 + 1.0)
      is_inside = beside.left() >= 0.0 and beside.right() <= chart_width
      if is_inside and taken.all(other => beside.is_clear_of(other)) { return beside }
    }

    beside.top += row_height
  }

  above
}

// The room that the labels need above the chart, which is never less than one row.
pub fn headroom(labels: [Spot]) -> F64 {
  var room = label_height
  for label in labels { room = max(room, -label.top) }
  room
}

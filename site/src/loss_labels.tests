import ./dates { Span }
import ./samples { UpTo60 }

type DayOfYear = Int where 0 <= it <= 364

test "every label is clear of the rest, in the narrowest chart and in wider ones" (
  drawn: List<(DayOfYear, UpTo60, UpTo60)>,
) {
  losses = drawn.sorted()
    .map(((day, lost, balance)) => Entry { day, earned: 0, spent: 0, expired: lost + 1, balance })
  scale = Scale(Span { first: 0, last: 364 }, losses)
  spots =
    place(losses, scale, narrow_chart) + losses.map(loss => marker_for(loss, scale, narrow_chart))
  for stretch in [1.0, 1.5, 3.0] {
    for i, label in spots[..losses.size] {
      for other in spots[i + 1..] {
        apart = (stretch * (label.anchor - other.anchor) + label.shift - other.shift).abs()
        expect 2.0 * apart >= label.width + other.width
          or min(label.bottom(), other.bottom()) <= max(label.top, other.top)
      }
    }
  }
}

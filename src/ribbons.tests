import ./crossings { Side, StrandCount }
import ./curves { Point, lane_width, row_height }
import ./helpers { fitted }
import ./pack

// Whether the stroke passes over the point.
fn covers(stroke: Stroke, point: Point) -> Bool {
  stroke.curves.any(curve => {
    if point.y < curve.start.y - row_height or point.y > curve.end.y + row_height { return false }
    for step in 0..32 {
      (a, b) = (curve.at(F64(step) / 32.0), curve.at(F64(step + 1) / 32.0))
      along = (point - a).dot(b - a) / (b - a).length_squared()
      if -0.3 <= along <= 1.3 and (a.mix(b, along) - point).length() < stroke.width / 2.0 {
        return true
      }
    }

    false
  })
}

fn color_seen(strokes: [Stroke], point: Point) -> Color? {
  strokes.last_where(stroke => covers(stroke, point))?.color
}

test "the ribbon on top is the one that's seen, with no shadow on it" (
  strands: StrandCount,
  picks: List<(u8, Side)>,
) {
  rows = pack.pack(fitted(strands, picks.first_items(24)))
  var order = List.filled_by(strands, strand => Look {
    color: colors.rgb(u8(20 * strand), 120, u8(240 - 20 * strand)),
  })

  strokes = paint(order, rows)
  for at, row in rows {
    for crossing in row {
      upper = order[if crossing.top is :left { crossing.gap } else { crossing.gap + 1 }]
      for (x, y) in [(0.0, 0.0), (-7.0, 0.0), (7.0, 0.0), (0.0, -7.0), (0.0, 7.0)] {
        point = Point {
          x: (F64(crossing.gap) + 0.5) * lane_width + x,
          y: (F64(at) + 0.5) * row_height + y,
        }

        expect coats(upper).any(coat => color_seen(strokes, point) == coat.color)
      }

      order.swap(crossing.gap, crossing.gap + 1)
    }
  }
}

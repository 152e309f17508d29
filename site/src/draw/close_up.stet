// The start of the unfolded map, large and the right way up, to show where its line comes from. The
// real window is in the middle, and a mirror image lies beyond each wall.
import ../bounce { Bounce }
import ./colors
import ./frame { Frame }
import ./logo { draw_logo, logo_color }
import ./pen { Pen, Point }

const steps_shown = 70
const logo_unit = Point(2, 2)

pub fn draw_close_up(pen: Pen, frame: Frame) {
  (shape, meeting) = (frame.game.shape, frame.game.meeting)
  unit = min(pen.size.x / F64(meeting.across), pen.size.y / F64(meeting.down)) / 2.6
  tile = Point(F64(shape.across.span), F64(shape.down.span)) * unit
  here = frame.position() * unit

  pen.placed((pen.size - tile) / 2.0, Point(1, 1), () => {
    draw_images(pen, tile, here)
    pen.box(Point(-1.5, -1.5), tile + 3.0, "#c5cde4")
    pen.box(Point(0, 0), tile, colors.night)
    pen.line(bouncing_path(shape).map(point => point * unit), colors.quiet, width: 1.5)
    pen.line([here, here + frame.direction() * unit * F64(steps_shown)], colors.path, width: 3.0)
    draw_logo(pen, here, logo_unit, logo_color(shape))
  })
}

fn bouncing_path(start: Bounce) -> List<Point> {
  var shape = start, path = List<Point>()
  for _ in 0..steps_shown {
    shape = shape.next()
    path.push(Point(F64(shape.across.position), F64(shape.down.position)))
  }

  path
}

fn draw_images(pen: Pen, tile: Point, here: Point) {
  columns = (pen.size.x / tile.x / 2.0).round().to_int_clamped(1, 20)
  rows = (pen.size.y / tile.y / 2.0).round().to_int_clamped(1, 20)
  for column in -columns..=columns {
    for row in -rows..=rows {
      corner = Point(F64(column) * tile.x, F64(row) * tile.y)
      mirror = Point(mirroring(column), mirroring(row))
      pen.box(corner, tile, if mirror.x == mirror.y { "#5670d81c" } else { "#5670d838" })
      pen.placed(
        corner + tile / 2.0,
        mirror,
        () => draw_logo(pen, here - tile / 2.0, logo_unit, "#56659c"),
      )
    }
  }
}

fn mirroring(walls_crossed: Int) -> F64 {
  if walls_crossed % 2 == 0 { 1.0 } else { -1.0 }
}

// A tie that you've heard of, drawn as a thread from one tussock to another.
import browser
import ./brush { Brush, Point }

pub fn paint(brush: Brush, from: Point, to: Point) {
  pen = brush.pen
  middle = from.toward(to, 0.5)
  lift = 0.18 * (to.x - from.x).hypot(to.y - from.y)
  pen.save()
  pen.begin_path()
  pen.move_to(from.x, from.y)
  pen.quadratic_curve_to(middle.x, middle.y - lift, to.x, to.y)
  pen.stroke_style = "rgb(255 240 200 / 0.13)"
  pen.line_width = 5
  pen.stroke()
  pen.set_line_dash([1.0, 7.0])
  pen.line_dash_offset = -14.0 * brush.time
  pen.stroke_style = "#fff3d0"
  pen.line_width = 2.2
  pen.stroke()
  pen.restore()
  brush.oval(to.x, to.y, 4.0, 4.0, "#fff3d0")
}

// Paints one frame, from the back to the front.
import browser
import ./brush { Brush }
import ./land
import ./sky

pub fn paint(brush: Brush) {
  sky.paint(brush)
  land.paint_far(brush)
  land.paint_near(brush)
}

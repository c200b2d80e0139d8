// Paints one frame, from the back to the front.
import browser
import ../rules/bog { all_spots }
import ../rules/reckoning { felt }
import ../rules/walk { Walk }
import ./brush { Brush }
import ./land
import ./places
import ./sky
import ./tussocks { Tussock }

pub fn paint(brush: Brush, walk: Walk) {
  sky.paint(brush)
  land.paint_far(brush)
  for spot in all_spots.reversed() {
    place = places.tussock(spot)
    tussock = Tussock {
      at: brush.pixels(place),
      radius: 62.0 * brush.unit() * places.scale(place),
      seed: spot,
      shiver: 0.0,
      is_in_flower: felt(walk, walk.bog.layout[spot]) is some(:firm),
    }

    tussocks.paint(brush, tussock)
  }

  land.paint_near(brush)
}

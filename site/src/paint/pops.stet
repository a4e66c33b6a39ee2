// Paints the loops that have just sprung free, each with a little fluff.
import browser
import math { pi }
import ../pop { Pop, pop_seconds }
import ../vector { Vector }
import ./brush { Brush }

pub fn paint(brush: Brush, pops: [Pop]) {
  for pop in pops {
    share = pop.age / pop_seconds
    if share < 0.5 { paint_loop(brush, pop, share * 2.0) }
    paint_fluff(brush, pop, share)
  }

  brush.pen.global_alpha = 1
}

// The loop jumps up, opens out and is gone.
fn paint_loop(brush: Brush, pop: Pop, share: F64) {
  middle = pop.place - Vector { y: 0.3 + 0.9 * share.sqrt() }
  radius = 0.42 + 0.35 * share
  brush.pen.global_alpha = 1.0 - share * share
  arc = pi * (1.7 - share)
  brush.yarn(
    List.filled_by(
      6,
      at => middle + Vector.at_angle(-pi / 2.0 + arc * (F64(at) / 5.0 - 0.5)) * radius,
    ),
    1.0,
    thickness: 0.34,
  )
}

fn paint_fluff(brush: Brush, pop: Pop, share: F64) {
  pen = brush.pen
  brush.use_table_units()
  pen.global_alpha = 0.7 * (1.0 - share)
  pen.stroke_style = brush.wool.color(1.0)
  pen.line_width = 0.05
  for wisp in 0..2 {
    angle = pop.place.x * 17.0 + pop.place.y * 5.0 + F64(wisp) * 2.4
    place = pop.place + (Vector.at_angle(angle) + Vector { y: -0.8 }) * (1.5 * share.sqrt())
    pen.begin_path()
    pen.arc(place.x, place.y, 0.17, angle + share * 3.0, angle + share * 3.0 + 2.2)
    pen.stroke()
  }
}

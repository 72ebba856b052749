// Paints a slice through the ice where the seal is, with the sky above and the sea below.
import browser
import math { pi, tau }
import ../rules/sea { den, shut_ice }
import ./geometry { Point, mix, noise, point, ramp }
import ./holes
import ./pen { Pen, disc, fill, placed, polygon, rgb, trace_path }
import ./scene { Scene, along }
import ./sky { horizon }
import ./swimmers

const height = 280.0
const underside = horizon + 30.0
const hole_radius = 34.0

// The next hole is always drawn this far along, and the ice's bumps repeat over the same distance.
// So when one swim ends and the next begins, nothing jumps.
const span = 480.0

data Painter { pen: Pen, scene: Scene, half_width: F64 }

pub fn paint(pen: Pen, canvas: Point, scene: Scene) {
  scale = canvas.y / height
  painter = Painter { pen, scene, half_width: canvas.x / scale / 2.0 + 1.0 }
  pen.reset()
  pen.set_transform(scale, 0, 0, scale, canvas.x / 2.0, 0)
  sky.paint(pen, painter.half_width, scene)
  painter.paint_water()
  painter.paint_slab()
  for (hole, x) in painter.holes_in_view() {
    placed(pen, point(x, 0), 0.0, 1.0, () => painter.paint_hole(hole))
  }

  swimmers.paint(pen, scene)
  pen.fill_style = rgb(5, 12, 45).css(0.3 * scene.darkness())
  pen.fill_rect(-painter.half_width, 0, 2.0 * painter.half_width, height)
}

// The view follows the swimmer, and this is how far it has gone.
fn Painter.traveled(self) -> F64 {
  if @scene.beat.act is :swim(swim) {
    span * along(swim, ramp(@scene.part, 0.05, 0.95))
  } else {
    0.0
  }
}

fn Painter.holes_in_view(self) -> List<(Int, F64)> {
  var found: List<(Int, F64)> = [(@scene.game().leader().at, -@traveled())]
  if @scene.beat.act is :swim(swim) { found.push((swim.to, span - @traveled())) }
  found
}

fn Painter.dip_in_water(self) {
  depths = @pen.create_linear_gradient(0, horizon, 0, height)
  depths.add_color_stop(0, "#1f7fa3")
  depths.add_color_stop(0.45, "#124a73")
  depths.add_color_stop(1, "#0b1a30")
  @pen.fill_style = depths
}

fn Painter.paint_water(self) {
  @dip_in_water()
  @pen.fill_rect(-@half_width, horizon, 2.0 * @half_width, height)

  for speck in 0..60 {
    x = (span * noise(speck, 1) - @traveled()).floor_mod(span) - span * F64(speck % 2)
    y = mix(underside, height, noise(speck, 2)) + 3.0 * (0.5 * @scene.time + F64(speck)).sin()
    disc(@pen, point(x, y), mix(0.5, 1.2, noise(speck, 3)), "rgb(190 235 255 / 0.3)")
  }
}

fn Painter.paint_slab(self) {
  var outline: List<Point> = [point(@half_width, horizon - 2.0), point(-@half_width, horizon - 2.0)]
  for i in 0..=(@half_width / 3.0).to_int_clamped() + 1 {
    x = 6.0 * F64(i) - @half_width
    turn = tau * (x + @traveled()) / span
    outline.push(point(x, underside + 4.0 - 4.0 * (3.0 * turn).cos() + 2.0 * (11.0 * turn).sin()))
  }

  polygon(@pen, outline, "#a5d6ec")
  for (top, depth, color) in [(-4.0, 20.0, "#c6e6f5"), (-4.0, 10.0, "#f3f8ff")] {
    @pen.fill_style = color
    @pen.fill_rect(-@half_width, horizon + top, 2.0 * @half_width, depth)
  }
}

fn Painter.paint_hole(self, hole: Int) {
  game = @scene.game()
  if hole == den and game.season != :alone { @paint_den() }

  open = hole_radius * (1.0 - @scene.ice(hole) / F64(shut_ice))
  polygon(@pen, shaft(hole_radius, horizon - 4.0, underside + 3.0), "#e2f5fd")
  polygon(@pen, shaft(open, horizon - 4.0, horizon + 3.0), "#86bedb")
  trace_path(@pen, shaft(open, horizon + 2.0, underside + 12.0))
  @dip_in_water()
  @pen.fill()
  @paint_daylight(open)
  if game.sea.ground_under(hole) is some(ground) { @paint_shoal(game.sea.grounds[ground].fish) }
}

fn shaft(radius: F64, top: F64, bottom: F64) -> List<Point> {
  flared = radius * (1.0 + (bottom - top) / 120.0)
  [point(-radius, top), point(radius, top), point(flared, bottom), point(-flared, bottom)]
}

fn Painter.paint_daylight(self, radius: F64) {
  beam = @pen.create_linear_gradient(0, horizon, 0, height)
  beam.add_color_stop(0, "rgb(190 245 255 / 0.2)")
  beam.add_color_stop(1, "rgb(190 245 255 / 0)")
  @pen.fill_style = beam
  for ray in [0.5, 1.0, 1.5] {
    foot = radius * (2.2 * ray + 0.2 * (0.7 * @scene.time + 4.0 * ray).sin())
    corners = [
      point(-radius, horizon + 2.0),
      point(radius, horizon + 2.0),
      point(foot, height),
      point(-foot, height),
    ]
    trace_path(@pen, corners)
    @pen.fill()
  }
}

// The snowdrift is cut away, to show the cave inside it.
fn Painter.paint_den(self) {
  floor = horizon - 3.0
  @pen.begin_path()
  @pen.move_to(-190, floor)
  @pen.bezier_curve_to(-130, floor - 12.0, -120, floor - 62.0, -36, floor - 62.0)
  @pen.bezier_curve_to(50, floor - 62.0, 56, floor - 10.0, 120, floor)
  fill(@pen, "#f3f8ff")
  for (radii, color) in [(point(80, 50), "#c3dcf2"), (point(75, 45), "#6f9bcb")] {
    @pen.begin_path()
    @pen.ellipse(-35, floor, radii.x, radii.y, 0, pi, tau)
    fill(@pen, color)
  }

  swimmers.paint_waiting_pup(@pen, point(-66, floor - 11.0), @scene)
}

fn Painter.paint_shoal(self, count: Int) {
  for fish in 0..count {
    lap = F64(fish) * 2.4 + @scene.time * mix(0.25, 0.45, noise(fish, 1))
    @pen.save()
    @pen.translate(140.0 * lap.sin(), mix(200.0, 255.0, noise(fish, 2)))
    @pen.scale(1.4 * (4.0 * lap.cos()).clamp(-1.0, 1.0), 1.4)
    holes.paint_fish(@pen, "#a9e6dd")
    @pen.restore()
  }
}

// The shapes that the moon's shadow makes at eye level, for drawing. They decide nothing.
import ./nights { Night, sun_run }
import ./perspective { Point }
import ./reach { ticks_nearest }
import ./sight { Disc, Scene }

const back_wall = 11_000.0

// Everyone in this triangle sees a total eclipse. The moon is smaller than the sun, so its full
// shadow comes to a point.
pub fn umbra(scene: Scene) -> List<Point> {
  [left_edge(scene.moon), right_edge(scene.moon), tip(scene, F64(scene.sun.center.x))]
}

// Everyone in here has at least some of the sun hidden.
pub fn penumbra(scene: Scene) -> List<Point> {
  (left, right) = (left_edge(scene.moon), right_edge(scene.moon))
  [
    left,
    right,
    on_back_wall(left_edge(scene.sun), right),
    on_back_wall(right_edge(scene.sun), left),
  ]
}

// What the umbra would sweep over, in the rest of the song, if the moon stayed where it is.
pub fn sweep(night: Night, tick: Int, moon_steps: Int) -> List<Point> {
  scene = night.scene(tick, moon_steps)
  (left, right) = (furthest_sun(-sun_run, night, tick), furthest_sun(sun_run, night, tick))
  [left_edge(scene.moon), right_edge(scene.moon), tip(scene, left), tip(scene, right)]
}

// How far the sun will get toward this end of its run, in the rest of the song.
fn furthest_sun(end: Int, night: Night, tick: Int) -> F64 {
  ticks = ticks_nearest(F64(end), night, from: tick, until: night.song_ticks())
  xs = ticks.map(later => night.scene(later, 0).sun.center.x)
  F64(xs.min_by(x => (x - end).abs()) else panic("the tick is past the end of the song"))
}

fn tip(scene: Scene, sun_x: F64) -> Point {
  sun = Point { x: sun_x, y: F64(scene.sun.center.y) }
  along(
    sun,
    Point.of(scene.moon.center),
    F64(scene.sun.radius) / F64(scene.sun.radius - scene.moon.radius),
  )
}

fn on_back_wall(from: Point, through: Point) -> Point {
  along(from, through, (back_wall - from.y) / (through.y - from.y))
}

// The point on a line that's this many times as far from `from` as `through` is.
fn along(from: Point, through: Point, times: F64) -> Point {
  Point { x: from.x + (through.x - from.x) * times, y: from.y + (through.y - from.y) * times }
}

fn left_edge(disc: Disc) -> Point {
  Point { x: F64(disc.center.x - disc.radius), y: F64(disc.center.y) }
}

fn right_edge(disc: Disc) -> Point {
  Point { x: F64(disc.center.x + disc.radius), y: F64(disc.center.y) }
}

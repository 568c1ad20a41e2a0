// What the surveyor first says about one field. Only the wind can be reported again, and a survey
// keeps that apart.
import ./drone { Drone, Wind }
import ./geometry { Point, Segment }
import ./refusal { Refusal }

pub const max_obstacles = 100
pub const max_obstacle_corners = 400  // in all of a site's obstacles together

pub type Corners = List<Point> where 1 <= it.size <= 500, "must have 1 to 500 points"
pub type PictureWidth = Int where 100 <= it <= 100_000

pub data Site {
  outline: Corners,
  obstacles: List<Corners>,  // One point is a pole, two are a wire, and more enclose an area.
  launch: Point,
  wind: Wind,
  picture_width_cm: PictureWidth,
  drone: Drone = Drone {},
}

// Fails if the site can't be planned at all.
pub fn Site.check(self) fails Refusal {
  if @obstacles.size > max_obstacles or @obstacles.sum(it => it.size) > max_obstacle_corners {
    fail Refusal.too_many_obstacles
  }

  if not (is_near(@launch) and @outline.all(is_near) and @obstacles.all(it => it.all(is_near))) {
    fail Refusal.too_far
  }

  if geometry.crosses_itself(@outline) or not geometry.has_area(@outline) {
    fail Refusal.bad_outline
  }

  if @obstacles.any(it => geometry.crosses_itself(it)) { fail Refusal.bad_obstacle }
  if not @drone.outruns(@wind) { fail Refusal.too_windy }
  if not @has_clear_launch() { fail Refusal.launch_blocked }
}

fn is_near(point: Point) -> Bool {
  max(point.x.abs(), point.y.abs()) <= geometry.max_site_coordinate
}

pub fn Site.in_wind(self, wind: Wind) -> Site { Site { ..self, wind } }

// The sides of all the obstacles. A route that starts outside every obstacle, and keeps clear of
// these, never enters one.
pub fn Site.walls(self) -> List<Segment> { @obstacles.flat_map(it => geometry.sides(it)) }

pub fn Site.has_clear_launch(self) -> Bool {
  pad = Segment { from: @launch, to: @launch }
  @walls().all(wall => geometry.are_apart(pad, wall, @drone.clearance_cm))
    and not @obstacles.any(it => geometry.encloses(it, @launch))
}

// What the surveyor says about one field. None of it changes during a survey.
import ./drone { Drone, Wind }
import ./geometry { Point }

pub type Corners = List<Point> where 1 <= it.size <= 500, "must have 1 to 500 points"
pub type PictureWidth = Int where 100 <= it <= 100_000

pub data Site {
  outline: Corners,
  obstacles: List<Corners>,  // One point is a pole, two are a wire, and more enclose an area.
  launch: Point,
  wind: Wind,
  picture_width_cm: PictureWidth,
  drone: Drone = Drone {},
}

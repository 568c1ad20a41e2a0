// Why a well-formed request was refused. The tablet gets the case's name as the error's code.
pub table Refusal    | message: Str {
  too_many_obstacles | "a site may have 100 obstacles, with 400 points among them"
  too_far            | "every point must be within 10 km of the origin on each axis"
  bad_outline        | "the outline must enclose some ground, and must not cross itself"
  bad_obstacle       | "an obstacle's outline must not cross itself"
  too_windy          | "the wind must be slower than the drone's airspeed"
  launch_blocked     | "the launch point is inside an obstacle, or within the clearance of one"
  too_many_strips    | "the field would take more than 2,000 strips, so survey it in parts"
  already_open       | "this call already has a survey, so open another call"
  no_survey          | "send a plan or a resume first"
  no_such_flight     | "that flight isn't in the plan"
  already_flown      | "that flight has already been flown"
  bad_count          | "the count must be from 0 to that flight's strips, and reach no flown strip"
  no_such_battery    | "batteries are numbered from 0 to 99, and a new one takes the next number"
  battery_flown      | "that battery's flight has been flown"
  no_such_survey     | "there's no survey with that id, or it was left unchanged for 30 days"
}

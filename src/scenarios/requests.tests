// The lines that a tablet sends.
import json
import ../drone { Batteries }
import ../protocol { Request }
import ../site { Site }

pub fn plan(site: Site, battery_seconds: Batteries = [1_200]) -> Text {
  json.encode(Request.plan(protocol.Plan { site, battery_seconds }))
}

// The meadow takes five strips, and each of these batteries is enough for two. This is spelled out,
// like a mark, a wind and a landing, since that checks the protocol's spelling.
pub const meadow_plan = `{"type":"plan","battery_seconds":[300,300,300,300],"site":{`
  + `"outline":[{"x":0,"y":0},{"x":40000,"y":0},{"x":40000,"y":10000},{"x":0,"y":10000}],`
  + `"obstacles":[],"launch":{"x":0,"y":0},"wind":{"to_east_cm_s":0,"to_north_cm_s":0},`
  + `"picture_width_cm":2000}}`

pub fn resume(id: Str) -> Text { json.encode(Request.resume(protocol.Resume { id })) }

pub fn flown(number: Int) -> Text { `{"type":"flown","flight":` + "{number}}" }

pub fn battery(position: Int, seconds: Int) -> Text {
  json.encode(Request.battery(protocol.Battery { battery: position, seconds }))
}

pub fn wind(to_east_cm_s: Int) -> Text {
  `{"type":"wind","wind":{"to_north_cm_s":0,"to_east_cm_s":` + "{to_east_cm_s}}}"
}

pub fn landed(number: Int, strips_flown: Int) -> Text {
  `{"type":"landed",` + "\"flight\":{number},\"strips_flown\":{strips_flown}}"
}

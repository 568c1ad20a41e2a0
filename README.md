# Field Survey Flight Plans

A crop surveyor arrives at a farm with a drone, a box of batteries and several fields to photograph. For each field, her tablet sends this server the outline, the obstacles, the launch point and the wind. The server cuts the field into side-by-side *strips*, and joins them into *flights* of one battery each, which avoid the obstacles and get home with a reserve. It sends the first flight before it plans the rest, so she can take off at once.

Her day seldom goes to plan. She can report that a battery is short, that the wind has changed or that a flight has landed early, and the server plans again whatever hasn't been flown. The plan for one field is called a *survey*, and it's saved, so it outlasts a dropped connection or a restart.

The server is written in Stet, whose compiler can prove things about a program. It's proved that a survey takes no flight that fails a safety check, and that no strip is lost or assigned twice. That the plans are good is only tested. [What is proved and what is tested](#what-is-proved-and-what-is-tested) has the details.

## Planning a first field
Build the server and start it. It saves its surveys in the folder that you give to `--data`.

```bash
stet build
tmp/main --listen 127.0.0.1:7400 --data data
```

There's no sign-in or encryption, so keep the server on a private network. Anyone who can reach it can fill it with surveys, and anyone who has a survey's id can change that survey.

Now play the tablet, from bash in a second terminal. This plans a field of 400 m by 60 m, marks the first flight as flown, and reports that the next battery is short:

```bash
exec 3<>/dev/tcp/127.0.0.1/7400
echo '{"type":"plan","battery_seconds":[300,300,300],"site":{"outline":[{"x":0,"y":0},{"x":40000,"y":0},{"x":40000,"y":6000},{"x":0,"y":6000}],"obstacles":[],"launch":{"x":0,"y":0},"wind":{"to_east_cm_s":0,"to_north_cm_s":0},"picture_width_cm":2000}}' >&3
echo '{"type":"flown","flight":1}' >&3
echo '{"type":"battery","battery":1,"seconds":100}' >&3
head -n 8 <&3
```

The replies, shortened, are:

    {"type":"survey","id":"…","bearing_degrees":90,"battery_seconds":[300,300,300],"wind":{…},"strips":[{"from":{"x":0,"y":1000},"to":{"x":40000,"y":1000}},…]}
    {"type":"flight","number":1,"battery":0,"is_flown":false,"wind":{…},"route":[{"at":{"x":0,"y":0},"ms":20000},{"at":{"x":0,"y":1000},"ms":24001},{"at":{"x":40000,"y":1000},"ms":67002,"strip":0},…]}
    {"type":"flight","number":2,"battery":1,"is_flown":false,"wind":{…},"route":[…]}
    {"type":"done","unreachable":[]}
    {"type":"flown","flight":1}
    {"type":"replan","withdrawn":[2],"battery_seconds":[300,100,300],"wind":{…}}
    {"type":"flight","number":3,"battery":2,"is_flown":false,"wind":{…},"route":[…]}
    {"type":"done","unreachable":[]}

The field has three strips. Flight 2 was to photograph the last of them on battery 1. When that battery turns out to hold only 100 seconds, flight 2 is withdrawn, and flight 3 does its job on battery 2.

## Requests and replies
A tablet opens one TCP connection, or *call*, for each field. Each message is one line of JSON, whose `type` says what it is. Points are in centimetres from an origin of your choice, with x east and y north.

**Every number is a whole number, and has to be written as one.** `3000` is accepted, but `3000.0` is a `bad_request`.

| Request | What it does | Reply |
|-|-|-|
| `plan`, with `site` and `battery_seconds` | Opens a survey. Each battery flies once at most | `survey`, each `flight`, `done` |
| `resume`, with `id` | Opens a saved survey. Discard what you had, since all of it is sent again | `survey`, each `flight`, `done` |
| `flown`, with `flight` | Fixes that flight for good | `flown` |
| `battery`, with `battery` and `seconds` | Says what a battery really holds. The next unused position adds one | `replan`, each `flight`, `done` |
| `wind`, with `wind` | Says what the wind is now, up to 5000 cm/s on each axis | `replan`, each `flight`, `done` |
| `landed`, with `flight` and `strips_flown` | Says that a flight photographed only its first so many strips, and fixes it for good | `replan`, that `flight`, each unflown `flight`, `done` |

- Batteries and strips are known by their positions, from 0.
- A route is straight legs between waypoints. `ms` is the time since takeoff, and `strip` means that the camera is on for the leg that ends there.
- A `survey` and a `replan` have the current `wind`. A `flight` has the `wind` that its times are for, and keeps both for good once it's flown.
- After a `replan`, don't start a withdrawn flight. One that comes out with the same battery, places and strips is sent again with its old number, so a flight that was already in the air can still be marked. Its times may have changed, but its path never does.
- `done` lists each strip that no flight has, as in `{"strip":4,"reason":"blocked"}`. The reason is `blocked` by obstacles, `out_of_range` of every battery, or `out_of_batteries`, which another battery would mend.

### Errors
An `error` has a `code` and a `message`. A request that's refused with one of these codes changes nothing, and the call stays open.

| Code | Why the request was refused |
|-|-|
| `too_many_obstacles` | The site has more than 100 obstacles, or more than 400 points among them. |
| `too_far` | A point is more than 10 km from the origin on an axis. Past 20 km, it's a `bad_request`. |
| `bad_outline` | The outline crosses itself, or encloses no ground. |
| `bad_obstacle` | An obstacle's outline crosses itself. |
| `too_windy` | The wind in a `plan` is as fast as the drone, or faster. |
| `launch_blocked` | The launch point is inside an obstacle, or within the clearance of one. |
| `too_many_strips` | The field would take more than 2,000 strips in every direction that the server looked at. |
| `already_open` | A `plan` or a `resume` came on a call that already has a survey. |
| `no_survey` | A mark or a report came before the call had a survey. |
| `no_such_survey` | No survey has that id, perhaps because it has expired. If a call's own survey expires, this ends the call. |
| `no_such_flight` | The flight isn't in the plan. For a landing, it isn't one that has left the plan and can still land, either. |
| `already_flown` | The flight in a landing has already been marked or has landed. |
| `bad_count` | `strips_flown` is below 0 or above the flight's strips, or would include a strip that a flown flight photographed. |
| `no_such_battery` | The position is neither a battery's nor the next unused one, or is past 99. |
| `battery_flown` | That battery's flight has been flown. |

These three codes end the call.

| Code | What happened |
|-|-|
| `bad_request` | The line is over 128 KiB, or isn't a request. It may have a missing or unknown name, a number that isn't whole, or a value that's out of range. |
| `busy` | The server has no room for another call. |
| `down` | The server can't save just now. |

After `down` or a dropped call, resume to see whether your report was saved. One that was still being saved follows after the `done`.

## The site and the drone
A plan's `site` has these fields.

| Field | Meaning | Limits |
|-|-|-|
| `outline` | The ground to photograph | 3 to 500 points |
| `obstacles` | Lists of points: one is a pole, two are a wire, and more enclose an area | 100, with 400 points in all |
| `launch` | Where every flight starts and ends | Like every point, within 10 km of the origin on each axis |
| `wind` | `to_east_cm_s` and `to_north_cm_s`, the way that the air moves | Slower than the drone |
| `picture_width_cm` | The distance between strips. For pictures that overlap, give less than they cover | 1 m to 1 km |
| `drone` | The aircraft, which you may leave out | See the next table |

You may also leave out any of the drone's fields.

| Field | Meaning | Default | Limits |
|-|-|-|-|
| `airspeed_cm_s` | Its speed through the air | 1000 | 100 to 5000 |
| `takeoff_seconds` | The time that it takes to take off | 20 | 0 to 600 |
| `turn_seconds` | The time that it spends turning after each leg | 3 | 0 to 600 |
| `landing_seconds` | The time that it takes to land | 40 | 0 to 600 |
| `reserve_percent` | The share of each battery that has to be left after landing | 20 | 0 to 100 |
| `clearance_cm` | How far it keeps from every obstacle | 500 | 0 to 10000 |
| `run_up_cm` | How far it flies straight before each strip | 0 | 0 to 10000 |

A battery is a number of seconds in the air, from 0 to 14400, which is four hours. A flight uses its takeoff, each leg at full airspeed in a steady wind, a turn after each leg, and its landing. Heights aren't modeled, so no obstacle is flown over.

A survey may have 1 to 100 batteries, and up to 2,000 strips. On four cores, an ordinary field is planned in about 10 ms, and one with 1,800 strips among 100 barns in about 2 s. Mazes of fences took up to 23 s, and held up other calls for half a second at most.

## Calling a flight back in a rising wind
Here the field is 1,000 m by 575 m, and has 23 strips. Flight 1 has been flown in a calm, and flight 2 is in the air with strips 8 to 14 when the wind rises to 5 m/s. The `replan` withdraws flight 2 and doesn't send it again, since it wouldn't land with its reserve. So you call it back, and report that it photographed three strips:

```bash
exec 3<>/dev/tcp/127.0.0.1/7400
echo '{"type":"plan","battery_seconds":[1200,1200,1200,1200,1200],"site":{"outline":[{"x":0,"y":0},{"x":100000,"y":0},{"x":100000,"y":57500},{"x":0,"y":57500}],"obstacles":[],"launch":{"x":0,"y":0},"wind":{"to_east_cm_s":0,"to_north_cm_s":0},"picture_width_cm":2500}}' >&3
echo '{"type":"flown","flight":1}' >&3
echo '{"type":"wind","wind":{"to_east_cm_s":500,"to_north_cm_s":0}}' >&3
echo '{"type":"landed","flight":2,"strips_flown":3}' >&3
head -n 19 <&3 | tail -n 12
```

The replies to the two reports, shortened, are:

    {"type":"replan","withdrawn":[2,3,4],"battery_seconds":[…],"wind":{"to_east_cm_s":500,"to_north_cm_s":0}}
    {"type":"flight","number":5,"battery":1,"is_flown":false,"wind":{"to_east_cm_s":500,"to_north_cm_s":0},"route":[…]}
    … flights 6, 7 and 8 …
    {"type":"done","unreachable":[]}
    {"type":"replan","withdrawn":[5,6,7,8],"battery_seconds":[…],"wind":{"to_east_cm_s":500,"to_north_cm_s":0}}
    {"type":"flight","number":2,"battery":1,"is_flown":true,"strips_flown":3,"wind":{"to_east_cm_s":0,"to_north_cm_s":0},"route":[…]}
    {"type":"flight","number":9,"battery":2,"is_flown":false,"wind":{"to_east_cm_s":500,"to_north_cm_s":0},"route":[…]}
    … flights 10 and 11 …
    {"type":"done","unreachable":[]}

Flight 2 keeps its whole route, but only strips 8 to 10 are its own, and flight 9 starts with strip 11. Its battery is spent.

**`landed` is accepted for any flight that has left the plan, until a flown flight has its battery. Only the last ten to leave on each battery are kept.** It doesn't matter which report withdrew it, or what has come since. It returns as it was last sent, and needn't fit what its battery is now said to hold. Until it has landed, a `flown` mark of it is refused, so report it as landed even if it photographed every strip.

A landing is refused as `no_such_flight`, as `already_flown`, or as `bad_count`, in that order.

**A wind that the drone can't outrun grounds the survey.** It's accepted like any other, though `plan` refuses it as `too_windy`. Until you report a lighter one, there's no flight to fly, and each strip that's left is `out_of_range` unless it's `blocked`. Flights that were in the air can still land.

## How the batteries share the strips
Every flight starts with the nearest strip that's left, and goes home only when no strip that's left would fit in it next. The first flight goes to the first battery that can photograph anything. **So a long battery that's first still takes the near strips, and listing short batteries first may help.**

The other batteries take their strips in the listed order. If that would leave any `out_of_batteries`, the server also tries them from the shortest to the longest, with equal ones in the listed order, and uses that if it leaves at least a metre less of strips. Either way, these flights are sent in the order of their batteries' positions.

The *next flight* is the first one that was sent, in the current plan, that isn't marked as flown. It may be in the air, so a report about any other battery, or a new one, doesn't change it. The `replan` still lists it as withdrawn, but it comes again first, with the same route and number, and the other batteries share what it leaves. If the report is about its own battery, or there's no next flight, the first flight is made afresh.

A wind report keeps the next flight in the same way, with new times, if it still lands with its reserve. The direction and the strips always stay. After a landing, the first flight that's still unflown stays as it is. But if the flight that landed had left the plan, all unflown flights are planned afresh.

## A run-up before each strip
To have the drone flying straight before the camera starts, give it a run-up of 0 to 10000 cm:

    "drone":{"run_up_cm":3000}

Before each strip, it goes to the point that far behind the end that it starts from, in line with the strip, and flies straight in with the camera off. That point is an ordinary waypoint with no `strip`, and may be outside the outline. For a field of 400 m by 40 m, the route is:

    (0, 0), (-3000, 1000), (0, 1000), (40000, 1000) strip 0, (43000, 3000), (40000, 3000), (0, 3000) strip 1, (0, 0)

- There's no run-out. A long row of the field may be divided into strips that join end to end, which is a *divided lane*. A strip that starts just where the last one ended has no run-up.
- A run-up is timed like any other leg, with its turn. So it can change the direction, take more batteries or put a strip `out_of_range`. For a given direction, the strips are the same.
- The setting is saved with the survey, and every replan uses it.

**A run-up never comes within an obstacle's clearance, so a strip beside one may have less, or none.** It gets as many whole metres as are clear, and that's *enough* if it's at least half of what you asked for. So room for 12.8 m isn't enough for a run-up of 25 m.
- If just one end of a strip has room for enough, the strip is flown from that end. Beside a hedge, that can mean flying every strip the same way, which takes about twice as long.
- Any other strip is flown from either end, and so is each strip of a divided lane that has room for enough at neither of its own ends. One that runs from hedge to hedge has no run-up, so its first pictures may still be blurred. Only the route shows this.
- When directions are timed, a strip that starts without enough counts its own leg twice, unless it carries straight on. So a direction with room is favored, among those that photograph at least 95% as much as the best.

## Where plans fall short
- **The direction ignores range, so very short batteries can get an empty plan,** with every strip `out_of_range`, though the near ground could be flown in shorter strips. Send that part as a field by itself.
- A direction that needs over 2,000 strips is passed over, even if it would photograph more. So a large field with many obstacles may get a poor direction, or be refused as `too_many_strips`. Such a field is best surveyed in parts.
- A gap that's barely wider than twice the clearance may be treated as closed, and what's behind it listed as `blocked`. That's one that's wider by less than a tenth of the clearance and 5 cm, so by default a gap of 10 m to about 10.5 m.
- The work for one site has no time limit, and may go on after the tablet hangs up.
- The flights that can still land are saved with their survey. With ten on each of 100 batteries, and 800 strips in every one, a report took 1 s. A survey can't be saved past 64 MiB, which is nearly twice that many strips, and its replan then couldn't finish.
- On a site with no obstacles, each direction that has strips counts as photographing all of it, though rounding can cost over 5% of a field that's only centimetres wide.
- Ground under 2 cm wide may be neither photographed nor listed.
- Ground that the outline goes around twice is part of the field, so a ring within an outline is only a hole if it runs the opposite way.

## What earlier servers saved
This server opens every data folder that an earlier one wrote. It doesn't work the other way, so keep a copy of the folder from before this server first opens it, if you may want to go back.

- An old survey is converted at each start, until it next changes or expires. That takes about three times as long as reading a new one, so 2,000 ordinary surveys take 0.12 s and not 0.04 s.
- A survey from before winds could be reported has its site's wind, and so does each of its flights. One from before there were run-ups has none.
- A finished plan keeps its flights until its next report. An unfinished one keeps the flights that it had, and the free batteries share the rest.
- A flight that could land when an earlier server saved it still can, and no other that had left the plan by then. Some of those servers kept only one such flight, or none.
- An early server may have saved a survey whose launch point is inside an obstacle. Resuming it is refused as `launch_blocked`.

All of this is only tested, partly on the folders in test/, which earlier servers wrote.

## What is proved and what is tested
The proofs are about the plan that the server holds. Reading your request, passing it to the right survey, and saving and sending the result are only tested.

**Every flight goes through a safety check, and that check is proved.** The planner isn't proved. Each flight that it proposes, or that's timed again for a new wind, is checked in exact arithmetic before it's saved, and a failure would end the call. It's proved that a survey takes no flight without this check, and that a flight which passes:
- starts and ends at the launch point, needs no more than the drone's airspeed on any leg in the current wind, and lands with its battery's reserve left
- never comes within the clearance of an obstacle's outline, at any point of any leg
- is never inside an obstacle, whatever its shape. A point is inside if the outline goes around it, as counted by its winding number.
- flies each of its strips from one end to the other

The same check refuses a flight that takes another flight's strip or battery. That it accepts safe flights is only tested.

A saved survey is checked again when it's read from disk, with each flight of its plan in its own wind. That check can miss an early server's flight that starts inside an obstacle. The flights that have left the plan aren't checked then, but each is checked again if it lands, in its own wind, though not against its battery.

**These are proved of a survey.**
- Every flight that's yet to be flown avoids the obstacles, and gets home with its reserve in the wind that was last reported.
- In a finished plan, each strip either belongs to exactly one flight or is listed once as unreachable. Only the first `strips_flown` of a landed flight's strips belong to it. Whether a listed strip's reason is true is only tested.
- Until the survey itself expires, no planning, mark or report changes or removes a flown flight, its wind or its times. The store also checks that at run time, on every save.
- No two flights share a battery or a number, and a number never comes to mean another path or battery.
- A mark is accepted just when its flight is in the plan, and changes nothing but that flight's mark.
- A battery report is accepted just when it's for an unflown battery, or the next new one within the limit. It records its seconds, leaves the other batteries and the wind alone, and takes out exactly the flights that aren't flown, except that the next flight stays as it is if it's on another battery.
- A wind report is always accepted, and becomes the survey's wind. While the drone can't outrun it, there's no flight to fly. The report takes out the flights that aren't flown, though the next flight may stay with its number, battery and path. Comparing the wind with the airspeed, and keeping the flight whenever it fits, are only tested.
- A landing is accepted just when it's for an unflown flight in the plan, or one that has left it and is still kept, on a battery that no flown flight has. Its count has to be one that it could have, and include no flown flight's strip, though it's only tested that no other count is refused for that. That flight becomes flown with that count, and is otherwise as it was. The other unflown flights are taken out, except the first. If the one that landed had left the plan, they're all taken out.
- A flight that leaves the plan is kept as it was, until a flown flight has its battery, or ten others that left that battery are kept. That those are the ten latest is only tested.
- No planning, mark or report makes a kept flight unsound. Each stays safe in its own wind, apart from its battery's seconds, and flies only whole strips. That it's read back from disk as it was saved is only tested.
- A refused mark or report changes nothing.
- Nothing changes the site, the direction or the strips. A reported wind is kept beside the site.

**This is proved of sharing.** The sharing that's chosen never leaves more length of strips than the listed order does. Making each order's flights, and measuring what they leave, are only tested.

**This is proved of a run-up.** The camera is off for it, since a leg only has a `strip` if it joins that strip's ends. The point that's worked out for it is never further from the strip's start than you asked, apart from half a centimetre of rounding on each axis. That a strip gets a run-up at all, in line and from that point, is only tested.

**This is proved of the first flight.** It's made without sharing the strips among the other batteries, and any replies are on their way before the server plans more. That those replies include the first flight is only tested.

**These are only tested.**
- A launch point is refused just when it's in or near an obstacle, including one that touches or retraces itself.
- The strips cover the field to within 2 cm, including one that touches or retraces itself. A sliver of ground under 2 cm wide may be missed.
- The direction is the quickest of those that photograph at least 95% as much of the field as the best one tried. A separate model measures the ground and says which strips are blocked. It takes the planner's word for each direction's time, and for strips in or behind a nook or a narrow gap.
- The planner gives true reasons for what it leaves out. Among obstacles, they have to lie between those of a pilot who cuts corners and one who keeps a wide berth and turns slowly, so a strip that only just fits may be listed. Those pilots don't enter nooks, so a launch point or a strip in one is tested between two obstacles that enclose nothing. Plans are good, but not the best possible.
- Each strip has its run-up, in line and as long as there's room for, in every plan and replan. Its time counts in the direction and the reasons, and it makes no strip `blocked`. Each strip is flown from an end that it may be, and one without enough counts twice in its direction's time.
- A flight of a new plan goes home only when no strip that's left would fit next, as judged by the pilot who keeps a wide berth.
- Shortest first is used just when it leaves at least a metre less, and the later flights are sent in the order of their batteries. The model for that takes the planner's word for how one flight is made.
- A plan that a restart interrupts ends the same way once it's resumed.
- A later flight that a replan leaves on the same battery and path keeps its number.
- A survey resumes after any report.
- Marks and reports that overlap, on two calls, end as they would one after the other.
- The directions are compared on several threads at once. That test needs Linux and two cores.
- The tablet is sent just what was saved, with the first flight ahead of the rest.
- What it was told survives crashes, disk faults and other calls to the same survey.

## Finding your way in the code
Each name in bold is a module in src/. NOTES.md has the rules that must always hold.

- **talk** runs a call, **protocol** and **refusal** have its messages, **news** works out which to send, and **state** saves the surveys.
- **survey** holds a plan and its rules, so start there. It relies on the exact checks in **flight**, **route**, **drone**, **site** and **geometry**. src/proofs/winding.stet shows why a leg can't get inside an obstacle, and src/survey_v1.stet converts what earlier servers saved.
- **directions** compares sweeps, **sweep** cuts the strips, and **coverage** measures the ground under them.
- **planner** proposes the flights. For that, **pass** has the ways that a strip may be flown, **tour** chooses one flight's strips, **waypoints** writes out its route, and **sharing** gives the batteries their turns. **timing** times the next flight again for a new wind.
- **airspace** finds detours and the room for run-ups, with the help of **search**. **plane** has the inexact geometry that lays out strips and detours.

A module's own tests are in the .tests file beside it. The others are in these places:
- src/main.tests and src/scenarios/ run the whole server on a simulated network and disk, and src/day.tests puts a survey through random days of reports.
- src/model.tests is a separate, plain account of the rules that the tests judge plans by, and src/pilots.tests is its account of what can be flown among obstacles.
- test/run.stet runs the largest fields through the built server.

These commands check the proofs and run every test, in a few minutes:

```bash
stet prove --thorough
stet test --thorough --scripts
```

# Notes

## Open questions
1. **May a plan change order because the *other* order's flights got fuller?** With no run-up, a new plan is only to change if one of its flights went home with room for another strip. For now, that counts the flights of both orders that sharing tries. So now and then, a plan whose own flights were full gives way to the other order, which now flies as much or more. Keeping it would leave strips unflown that the batteries can fly, and could break rule 9.

## What must always hold
1. Every flight starts and ends at the launch point. One that I've yet to fly lands with its battery's reserve untouched, in the wind that I last reported, so there's none while that's a wind that the drone can't outrun.
2. No flight comes within my clearance of an obstacle that I marked, or goes inside one.
3. Each strip was photographed by one flown flight, or is in one flight that I've yet to fly, or is listed once as unreachable, and never two of these.
4. A flight that I've marked as flown, or reported as landed, never changes, and its battery isn't used again. It keeps its wind and its times, and no report stops its survey from resuming, even if it wouldn't fit the new wind, or its battery's new seconds.
5. The strips cover my whole field, so no ground is left out without my being told, unless it's under 2 cm wide.
6. I get the first flight without waiting for the others to be planned.
7. The chosen direction photographs at least 95% as much of my field as any other that was tried, whatever the field's shape and obstacles.
8. A flight's number means one battery and one path, which is its places and strips. Only an unflown flight's times may change under it. A mark touches only its own flight, and a report only what it's about and the flights that aren't flown.
9. Sharing never leaves more of my strips unflown, by length, than the listed order would from the same first flight.
10. A report about another battery never changes the flight that I'm to fly next.
11. The camera is off for a run-up, and a run-up is never longer than I asked for, apart from rounding.
12. A flight that's being planned goes home only when no strip that's left would fit in it next. With a run-up of 0, or none given, a new plan is as it was before there were run-ups, unless a flight that was planned for it then went home with room for another strip (see the open question).
13. A flight that has left the plan can be reported as landed, whatever came since, until a flown flight has its battery or ten more have left that battery.

## Other rules
- A plan's first flight is on the first free battery that can photograph anything. Every flight starts with the nearest strip that's left, so a long battery that's first takes the near strips.
- The other batteries take their strips in the listed order. If that would leave any `out_of_batteries`, they take them from the shortest battery to the longest, with equal ones in the listed order, provided that this leaves at least a metre less of strips. Either way, their flights are sent in the order of their batteries' positions.
- The next flight is the first one that was sent, in the current plan, that isn't flown. A report about any other battery, or a new one, keeps its route and number, and it's the replan's first flight. If the report is about its own battery, or there's no next flight, the first flight is made afresh.
- A wind report replans even if the wind is the same, and every later plan and reason is for that wind. The next flight keeps its battery, path and number, with new times, if it still lands with its reserve. Otherwise the first flight is made afresh.
- A flight that has landed early keeps its whole route, but only the strips that it photographed are its own. If it was in the plan, the first flight that's still unflown stays as it is, and the other batteries share the rest.
- A flight that a replan sends again under its number hasn't left the plan, and doesn't count toward the ten. One that comes out the same in a later replan has a new number, and either can land.
- Of the flights that left the plan under an earlier server, only the one that it would have let land can.
- In any replan, a flight that comes out with the same battery and path as one that it withdrew keeps that number.
- A survey that was saved before winds could be reported has its site's wind, and so does each of its flights.
- Before a strip, the drone goes to the point that's `run_up_cm` behind the end that it's flown from, in line with its two ends, to the nearest centimetre. A run-up's time counts in the choice of direction, in filling a battery and in a strip's reason. It's never shortened to fit a battery, and never makes a strip `blocked`.
- Whether a run-up is enough goes by its length once it's cut to whole metres. So room for 12.8 m isn't enough for a run-up of 25 m.
- A divided lane is a run of strips that join end to end, so it ends at a gap or a blocked piece. A leg that counts twice in a direction's time has its turn counted twice too.
- A strip has no run-up if it starts just where the last one ended, and the drone is still there. One that's further along the same lane, after a gap, has its own.
- The nearest strip is the one with the nearest end that it may be flown from, wherever its run-up starts.
- If a run-up starts in a nook, the drone backs along it from the strip's start, with the camera off.
- A survey's run-up is saved with it, and every replan uses it. One that was saved before there were run-ups has none.
- A plan that a restart interrupts ends the same way once it's resumed. One that an earlier version left unfinished keeps the flights that it had, and the free batteries share the rest. One that it finished keeps its flights until its next report.
- Each call lists the batteries set aside for its field. The server doesn't track a battery from one field to the next.
- A strip that the drone could reach, but that's left when the batteries run out, is listed as unreachable with its own reason.
- The outline isn't a fence, and only says what to photograph. A flight may leave it, so anything that mustn't be flown over has to be marked as an obstacle.
- Ground that an obstacle's outline goes around twice is inside it. A ring within it that runs the opposite way is a courtyard, and a ring that's traced there and back is only a fence.
- A saved survey whose launch point is inside an obstacle can't be resumed, and is refused as `launch_blocked`.
- Ground that the field's outline goes around twice is part of the field. So a ring within an outline is only a hole if it runs the opposite way.
- Ground under 2 cm wide needn't be photographed or listed.
- An outline that only retraces its steps encloses no ground, and is refused.
- A strip's range is judged by the detour that's quickest in the wind, which may not be the shortest. So is whether it would fit next, before a flight goes home.
- The direction is chosen once, and a replan keeps the same strips, whatever the wind becomes.
- The directions that are tried are the field's six longest sides, and every 10°. Of those that photograph at least 95% as much as the best, the quickest wins. That's timed as one endless flight, without the trips home.
- A direction that needs over 2,000 strips is passed over, and doesn't count as tried.
- On a site with no obstacles, each direction that has strips counts as photographing all of it.
- What a direction photographs is the area inside the outline that's under the pictures of its strips that aren't blocked, to within 0.2% of the field. Strips that are left out for range, or for want of batteries, count as photographed.
- A strip's pictures cover a rectangle as long as the strip and one picture wide. It's square to the sweep's direction, even where rounding has turned a short strip.
- The piece of a lane that's within an obstacle's clearance is a strip of its own, and is listed as blocked. Its pictures are lost even for the ground beside the obstacle.
- A strip over 500 m is divided if it's longer than an eighth of the best battery's range.
- A nook between two obstacles' clearances doesn't block a launch point or a strip that's in it. If need be, the drone steps out of the nook, or backs along the strip with the camera off. Range is judged by the way that was found, which in a nook may not be the quickest.
- A gap that's barely wider than twice the clearance may be treated as closed. That's one that's wider by less than a tenth of the clearance and 5 cm.
- The work for one site has no time limit, and may go on after the tablet hangs up.
- A battery that's too short for any strip that's left is passed over.
- Flights may be marked as flown in any order, and a mark can't be undone. A flight that was cut short should be reported as landed instead, since a mark counts all its strips as photographed.
- A flight that a replan has changed can't be marked under its old number. If it was flown anyway, and is no longer among the ten that can land, its battery has to be reported as 0 seconds.
- A battery can't be reported once its flight is flown. One that's been recharged is added as a new battery.
- A request that arrives during a stream is handled after its `done`. So is a mark or a report that another call's report gets just ahead of.
- Every call that has a survey open is told of changes that other calls make to it.
- A call ends after six hours of silence. A survey, with its flown flights, is removed 30 days after its last change.

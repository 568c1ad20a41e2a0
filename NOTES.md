# Notes
These are in the surveyor's words. README.md has the protocol and most of the other rules.

## What must always hold
1. Every flight starts and ends at the launch point. One that I've yet to fly lands with its battery's reserve untouched, in the wind that I last reported, so there's none while that's a wind that the drone can't outrun.
2. No flight comes within my clearance of an obstacle that I marked, or goes inside one.
3. The strips cover my whole field, apart from ground that's under 2 cm wide. Each strip was photographed by one flown flight, or is in one flight that I've yet to fly, or is listed once as unreachable, and never two of these.
4. A flight's number means one battery and one path, which is its places and strips. Once I've marked the flight as flown, or reported it as landed, its wind and its times never change either, and its battery isn't used again.
5. A mark touches only its own flight, and a report only what it's about and the flights that aren't flown. A report about another battery never changes the flight that I'm to fly next.
6. No report stops my survey from resuming, even if a flown flight wouldn't fit the new wind, or its battery's new seconds.
7. A flight that has left the plan can be reported as landed, whatever came since, until a flown flight has its battery or ten more have left that battery.
8. I get the first flight without waiting for the others to be planned.
9. The chosen direction photographs at least 95% as much of my field as any other that was tried, whatever the field's shape and obstacles.
10. A flight that's being planned goes home only when no strip that's left would fit in it next.
11. Sharing never leaves more of my strips unflown, by length, than the listed order would from the same first flight.
12. The camera is off for a run-up, and a run-up is never longer than I asked for, apart from rounding.

## Other rules
### The field and its strips
- The outline isn't a fence, and only says what to photograph. A flight may leave it, so anything that mustn't be flown over has to be marked as an obstacle.
- An outline that only retraces its steps encloses nothing. As the field's it's refused, and as an obstacle's it's only a fence.
- Ground that an obstacle's outline goes around twice is inside it. A ring within it that runs the opposite way is a courtyard.
- A strip's pictures cover a rectangle as long as the strip and one picture wide. It's square to the sweep's direction, even where rounding has turned a short strip.
- The piece of a lane that's within an obstacle's clearance is a strip of its own, and is listed as blocked. Its pictures are lost even for the ground beside the obstacle.
- A strip over 500 m is divided if it's longer than an eighth of the best battery's range. A divided lane is a run of strips that join end to end, so it ends at a gap or a blocked piece, and the next strip along has a run-up of its own.

### The direction
- The directions that are tried are the field's six longest sides, and every 10°, apart from any that need over 2,000 strips.
- What a direction photographs is the area inside the outline that's under the pictures of its strips that aren't blocked, to within 0.2% of the field. Strips that are left out for range, or for want of batteries, count as photographed.
- A direction is timed as one endless flight, without the trips home. A leg that counts twice has its turn counted twice too.

### Flights
- The nearest strip is the one with the nearest end that it may be flown from, wherever its run-up starts.
- Whether a strip is in range, and whether it would fit next before a flight goes home, are judged by the detour that's quickest in the wind, which may not be the shortest.
- A run-up starts at the nearest centimetre to its exact point, and is never shortened to fit a battery. A strip that starts where the last one ended only goes without if the drone is still there.
- A nook between two obstacles' clearances doesn't block a launch point, a strip or a run-up that's in it. If need be, the drone steps out of the nook, or backs along the strip or its run-up with the camera off. Range is judged by the way that was found, which in a nook may not be the quickest.

### Batteries, marks and reports
- Each call lists the batteries set aside for its field, and the server doesn't track one from field to field. One that's been recharged is added as a new battery.
- A battery that's too short for any strip that's left is passed over.
- Flights may be marked as flown in any order, and a mark can't be undone. A flight that was cut short should be reported as landed instead, since a mark counts all its strips as photographed.
- A wind report replans even if the wind is the same, and every later plan and reason is for that wind.
- A flight that a replan sends again under its number hasn't left the plan, and doesn't count toward the ten. One that comes out the same in a later replan has a new number, and either can land.
- If a flight was flown, but is no longer among the ten that can land, its battery has to be reported as 0 seconds.

### Calls
- A request that arrives during a stream is handled after its `done`. So is a mark or a report that another call's report gets just ahead of.
- Every call that has a survey open is told of changes that other calls make to it.
- A call ends after six hours of silence. A survey, with its flown flights, is removed 30 days after its last change.

# Notes

## Open questions
- **Should a site be refused if only poor directions fit in 2,000 strips?** A direction that needs more is passed over, and doesn't count for rule 7. So a 2 km square with a wire over every lane is swept along the wires and wholly blocked, where other directions would photograph about half. The alternative is `too_many_strips`, which means measuring sweeps that are over the limit.
- **Should a long battery be kept for the strips that only it can reach?** Each flight starts with the nearest strip. So a long battery that comes first spends itself on near strips, and far ones can be listed as `out_of_batteries` while short batteries go unused. With a field of 400 m by 1,400 m, pictures of 100 m, a battery of 700 s and six of 330 s, four of twelve strips are left, or two if the long one is last. The alternative would change the order of ordinary plans.
- **Does a gap have to be used if it's barely wider than twice the clearance?** One that's wider by less than a tenth of the clearance and 5 cm may be treated as closed, and what's behind it listed as blocked. With the default clearance, that's a gap of 10 m to about 10.5 m. Finer detours would narrow that, but take longer to plan.
- **Should the work for one site be limited?** It isn't, beyond the limits on its size. A fence of 200 long zigzags across the field takes 15 s before the first flight, and that work goes on even if the tablet hangs up. Other calls are still answered. A time limit would refuse such sites.
- **Does the 95% rule apply to a field that's only centimetres wide, with no obstacles?** Rounding the strips to whole centimetres can cost one direction over 5% of such a field. A site with no obstacles is to keep its plan, so there every direction that has any strips counts as photographing all of it.
- **Does ground that's under 2 cm wide have to be photographed?** Strips end on whole centimetres, so a sliver that thin, such as the tip of a very sharp corner, may get no strip, and then it isn't listed. A spit of 1 cm by 100 m lost two of its five strips at some angles, and one of 2 cm lost none. Mending that would add strips that are a centimetre long to plans that are meant to stay as they are.
- **Is ground that the outline goes around twice part of the field?** It's taken to be, since rule 5 forbids leaving ground out. So an outline whose corners are all sent twice over is swept like any other, and a ring within an outline is only a hole if it runs the opposite way.

## What must always hold
1. Every flight starts and ends at the launch point, and lands with its battery's reserve untouched, in the wind that I gave.
2. No flight comes within my clearance of an obstacle that I marked, or goes inside one.
3. Each strip is in exactly one flight, or else I'm told that it's unreachable.
4. A flight that I've marked as flown never changes, and its battery isn't used again.
5. The strips cover my whole field, so no ground is left out without my being told.
6. I get the first flight without waiting for the others to be planned.
7. The chosen direction photographs at least 95% as much of my field as any other that was tried, whatever the field's shape and obstacles.
8. A flight's number means that flight alone. A mark touches only its own flight, and a report only its own battery and the flights that aren't flown.

## Other rules
- Each call lists the batteries set aside for its field. The server doesn't track a battery from one field to the next.
- A strip that the drone could reach, but that's left when the batteries run out, is listed as unreachable with its own reason.
- The outline isn't a fence, and only says what to photograph. A flight may leave it, so anything that mustn't be flown over has to be marked as an obstacle.
- Ground that an obstacle's outline goes around twice is inside it. A ring within it that runs the opposite way is a courtyard, and a ring that's traced there and back is only a fence.
- A saved survey whose launch point is inside an obstacle can't be resumed, and is refused as `launch_blocked`.
- An outline that only retraces its steps encloses no ground, and is refused.
- A strip's range is judged by the detour that's quickest in the wind, which may not be the shortest.
- The direction is chosen once, and a replan keeps the same strips.
- The directions that are tried are the field's six longest sides, and every 10°. Of those that photograph at least 95% as much as the best, the quickest wins. That's timed as one endless flight, without the trips home.
- What a direction photographs is the area inside the outline that's under the pictures of its strips that aren't blocked, to within 0.2% of the field. Strips that are left out for range, or for want of batteries, count as photographed.
- A strip's pictures cover a rectangle as long as the strip and one picture wide. It's square to the sweep's direction, even where rounding has turned a short strip.
- The piece of a lane that's within an obstacle's clearance is a strip of its own, and is listed as blocked. Its pictures are lost even for the ground beside the obstacle.
- A strip over 500 m is divided if it's longer than an eighth of the best battery's range.
- A nook between two obstacles' clearances doesn't block a launch point or a strip that's in it. If need be, the drone steps out of the nook, or backs along the strip with the camera off. Range is judged by the way that was found, which in a nook may not be the quickest.
- A battery that's too short for any strip that's left is passed over.
- Flights may be marked as flown in any order, and a mark can't be undone. A flight that was cut short shouldn't be marked: report its battery as 0 seconds, and all its strips are planned again.
- A flight that a replan has changed can't be marked under its old number. If it was flown anyway, its battery has to be reported as 0 seconds.
- A battery can't be reported once its flight is flown. One that's been recharged is added as a new battery.
- A request that arrives during a stream is handled after its `done`. So is a mark that another call's report gets just ahead of.
- Every call that has a survey open is told of changes that other calls make to it.
- A call ends after six hours of silence. A survey, with its flown flights, is removed 30 days after its last change.

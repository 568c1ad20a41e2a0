# Notes

## Open questions
- **Is the box of batteries shared between fields?** The spec doesn't say how it's divided. Each call lists the batteries set aside for its field, and the server doesn't track a battery from one field to the next.
- **What is a strip that the drone could reach, once the batteries have run out?** It's listed as unreachable, with a reason that says so.
- **Is the outline a fence?** Here it only says what to photograph. A flight may leave it, so anything that mustn't be flown over has to be marked as an obstacle.

## What must always hold
1. Every flight starts and ends at the launch point, and lands with its battery's reserve untouched, in the wind that I gave.
2. No flight comes within my clearance of an obstacle that I marked.
3. Each strip is in exactly one flight, or else I'm told that it's unreachable.
4. A flight that I've marked as flown never changes, and its battery isn't used again.
5. The strips cover my whole field, so no ground is left out without my being told.
6. I get the first flight without waiting for the others to be planned.

# Reviews

## 2027-01-09, at 1c3e11d
Points are in centimetres. Unless a case says otherwise, the air is calm, pictures are 20 m wide, and the drone is the default.

### Bug: asking for a run-up turns the sweep to a direction that has room for none
A 400 m square has a hedge 5.5 m outside its west side, and another outside its east side. It's open to the north and south.

    {"type":"plan","battery_seconds":[1200,1200],"site":{"outline":[{"x":0,"y":0},{"x":40000,"y":0},{"x":40000,"y":40000},{"x":0,"y":40000}],"obstacles":[[{"x":-550,"y":0},{"x":-550,"y":40000}],[{"x":40550,"y":0},{"x":40550,"y":40000}]],"launch":{"x":20000,"y":-4000},"wind":{"to_east_cm_s":0,"to_north_cm_s":0},"picture_width_cm":2000,"drone":{"run_up_cm":3000}}}

- **The right answer** is a sweep with run-ups, since the ticket asks for one before each strip, and this field has room for them. With `run_up_cm` 0, the server sweeps it at bearing 0, beside the hedges. Without the hedges, it gives that sweep all 20 of its run-ups on the same two batteries, and every lane is at least 15 m from where the hedges are.
- **The program** turns to bearing 90, from hedge to hedge, and **none of the 20 strips has a run-up**. The route begins (20000, -4000), (0, 1000), (40000, 1000) s0, (40000, 3000), (0, 3000) s1. `done` lists nothing, so there's no warning that every strip's first pictures will be blurred. Hedges 5.1 m out give bearing 90 with run-ups of 500 and 1000 too.
- **It can lose ground as well.** Put the hedges on the field's edges, at x = 0 and 40000. With no run-up, the whole field is photographed at bearing 0. With 3000, the bearing is 90, there's still no run-up, and 40 pieces are `blocked`, which is 5 m along each hedge. A field of 400 m by 600 m, with hedges on its long sides, is turned across its length in the same way.

Each step follows a line of NOTES.md: the quickest direction wins, and a strip with no room has no run-up. But its open question is about a field that leaves no room. Here the setting makes the plan worse, and gives nothing for it.

### For the owner to decide
README.md or NOTES.md names each of these gaps. I tried them, and they could hurt.
1. **A flight that the wind called back can become impossible to record.** In README.md's rising wind, send the same wind twice, as a tablet might after a dropped call. Landing flight 2 is then `no_such_flight`, and flight 5 counts on its spent battery for 894 s. The same happens to flight 2 after just one wind, if flight 1 was flown but not yet marked. Reporting the battery as 0 keeps it safe, but its strips are flown again.
2. **A strip may get no run-up, though its other end has room for nearly all of it.** The field is 400 m by 80 m, with fences across x = -550 and x = 43450, the launch at (0, -2000), and a run-up of 3000. Strips 1 and 3 get 29 m from the east, and strips 0 and 2 get none from the west. Only the route shows it. With just the west fence, the flight takes 412 s, against 225 s with no run-up.
3. **The direction ignores range, so a plan can be empty.** A field of 480 m by 100 m, launched from its corner with ten batteries of 180 s, gets no flight, and all five strips are `out_of_range`. Its nearest 90 m, sent as a field by itself, is all flown on two of them.
4. **The limit of 2,000 strips can leave only a direction that photographs nothing.** A 1 km square has 100 north-south wires, 10 m apart from x = 500. With pictures 10 m wide and a clearance of 1 m, it gets 100 strips, all `blocked`, and no hint to survey it in parts.
5. **A pole costs a whole picture's width.** With pictures 100 m wide, one pole on a lane's centre leaves 10 m by 100 m `blocked`.

`"run_up_cm":3000.0` is a `bad_request`, as the last ticket's note said. A tablet that writes whole numbers that way has its call ended.

### What I tried, and found right
- About 24,000 random sites through the built server, with 90,000 marks and reports, judged by a separate checker. They had poles, wires, hedges, barns, nooks, winds up to 98% of the airspeed, and run-ups from 0 to 10000. It checked clearance, times, coverage, run-ups, reasons, numbers and that each strip is counted once. Every survey resumed unchanged after a kill.
- Six calls reporting on one survey at once, a request cut in two by another call's report, requests sent ahead, a half-closed call, odd JSON and extreme numbers.
- Kills during planning, a second server on the same folder, and a folder reached through a link. A log that's cut in half after a clean stop is refused. One that I cut by 200 bytes after a kill opened without its last mark, as it would after a torn write.
- Up to 1,862 strips and 100 batteries among 100 barns, wires or fences, with and without the longest run-up. No plan took over 3 s.

I didn't try the 30-day removal or the six-hour silence.

## 2027-01-09, at af82b1a
A second look, at what the review above left out. The program hasn't changed, so that review's bug still stands. The units and defaults are the same.

### Bug: beside a long wire, flights come home nearly full, and the strips next to them are `out_of_batteries`
A field of 600 m by 100 m is crossed at x = 400 m by a power line that runs 2 km past it each way. Pictures are 10 m wide, the run-up is 30 m, and there are four batteries of 1200 s. Ten strips lie on the launch point's side of the wire.

    {"type":"plan","battery_seconds":[1200,1200,1200,1200],"site":{"outline":[{"x":0,"y":0},{"x":60000,"y":0},{"x":60000,"y":10000},{"x":0,"y":10000}],"obstacles":[[{"x":40000,"y":-200000},{"x":40000,"y":210000}]],"launch":{"x":0,"y":0},"wind":{"to_east_cm_s":0,"to_north_cm_s":0},"picture_width_cm":1000,"drone":{"run_up_cm":3000}}}

- **The right answer** has at least those ten strips, since two batteries are enough for them. The server shows this itself. End the outline at x = 39497 and change nothing else, and it gives the very same ten strips, with their run-ups: nine in a flight of 870 s, and the tenth in a second.
- **The program** spends all four batteries on **one strip each**: 0, 3, 6 and 9. Each flight is home after 117 to 119 s, of the 920 s that it may use. The first is (0, 0), (-3000, 500), (0, 500), (39497, 500) s0, (0, 0). The other six near strips (12, 15, 18, 21, 24 and 27) are `out_of_batteries`, as are all ten far ones. A fifth battery buys one more strip, and it takes 20 batteries to fly the 20 strips.
- **Better batteries do worse.** With four of 1150 s, the ten near strips are all flown, on two of them.
- **It happens with no run-up too.** The field is 1,500 m by 400 m, with a wire from (5000, -200000) to (5000, 140000), the launch at (-2000, 20000), and one battery of 900 s. The flight takes ten of the 20 near strips, and is home after 167 s of its 680 s. The other ten (40, 44 and so on to 76) are `out_of_batteries`. A second battery flies those in 167 s as well, so the first had room for them.

README.md says that plans are good, but not the best possible. These use an eighth to a quarter of each battery, and tell the surveyor that she's run out. It's uncommon: the cases that I saw had a long wire, with ground behind it that was only just in range.

### For the owner to decide
README.md or NOTES.md names each of these. Both use the field and batteries of README.md's rising wind.
1. **A wind that's too strong to fly in is forgotten.** Report 1000 cm/s to the east, which is refused as `too_windy`, and then land flight 1 with 3 strips. The replan keeps flight 2 and adds flights 5 and 6, all timed for a calm. A refusal changes nothing, so neither a resume nor another tablet would hear of the gale. Should such a report ground the survey?
2. **A battery that's found short in the air can't have its landing recorded, if it's reported first.** Report battery 0 as 700 while flight 1 is flying. Both `landed` and `flown` for flight 1 are then `no_such_flight`, and flight 5 counts on that spent battery for 465 s. Reporting it as 0 is safe, but its strips are flown again. Should a battery report leave time to land, as a wind report does?

### What I tried, and found right
- About 22,000 random fields with one to three wires, judged only by how much of the batteries was used when strips were left. That's what showed the bug. None ended its call.
- On a simulated clock, a call outlasts 5 h 55 min of silence, twice, and is closed after 6 h 5 min. A survey resumes at 29 days and 23 hours, and is gone two hours later.
- A landing while the disk refuses writes is `down`, and changes nothing. It's accepted once the disk works, and outlasts a kill.
- Restarts after a kill, with 10,000 surveys, and with one of 1,062 strips after 120 reports and marks. Each took 0.2 s. A second tablet that read nothing didn't stop those reports.
- A pond, a star and a zigzag fence of about 400 points each, a round hedge, and a slalom of 99 wires. The slowest plan took 12 s, and small plans beside it took 14 ms at most. Six such calls that hung up didn't delay a wind report.
- An outline or an obstacle that's sent twice over, or closed with its first point, and a barn within a barn, all give the same plan. A gate of 10.04 m is flown through, and two plots joined by a line are planned.

import ./airspace { Airspace }
import ./drone { BatterySeconds }
import ./planner { Planner }
import ./samples { meadow }
import ./survey { Flight, Unreachable }
import ./sweep

// What a tablet holds, if it follows the events as README.md says.
type Tablet {
  batteries: List<BatterySeconds> = [],
  flights: List<Flight> = [],
  unreachable: List<Unreachable>? = none,  // none until the plan is done
}

fn Tablet.follow(edit self, event: Event) {
  match event {
    :survey(opened) => {
      expect @batteries.is_empty()
      @batteries = opened.battery_seconds
    }
    :flight(flight) => {
      expect @unreachable is none and @flights.all(it => it.number != flight.number)
      @flights.push(flight)
    }
    :flown(report) => {
      edit flight =
        @flights.first_where(it => it.number == report.flight) else panic("it was never sent")
      flight.is_flown = true
    }
    :replan(replan) => {
      expect @flights.all(it => not (it.is_flown and replan.withdrawn.has(it.number)))
      @flights.retain(it => not replan.withdrawn.has(it.number))
      @batteries = replan.battery_seconds
      @unreachable = none
    }
    :done(done) => {
      expect @unreachable is none
      @unreachable = done.unreachable
    }
    :error(_) => panic("news is never an error")
  }
}

type Few = Int where 0 <= it <= 4
type Step = plan_one | plan_all | fly(position: Few) | report(battery: Few, charge: Few) | tell

// Other calls can do any number of things to a survey between two of one tablet's updates.
test "a tablet holds just what's saved, however much has happened since it was last told" (
  steps: List<Step>,
) {
  strips = sweep.strips(meadow(), 90.0, 50_000.0) else panic("there are too many strips")
  planner = Planner(Frozen.of(Airspace(meadow())), strips)
  var survey = Survey(meadow(), 90, strips, [300, 300, 300]), told = Told(), tablet = Tablet {}
  for step in steps + [:tell] {
    match step {
      :plan_one => if not survey.is_complete { planner.next_step(survey).apply_to(edit survey) }
      :plan_all => while not survey.is_complete { planner.next_step(survey).apply_to(edit survey) }
      :fly(position) => if survey.flights.get(position)?.number is some(number) {
        survey.mark_flown(number)
      }
      :report(battery, charge) => survey.report_battery(battery, 100 * charge) catch _ {}
      :tell => {
        for event in told.catch_up("id", survey) { tablet.follow(event) }
        expect tablet.batteries == survey.batteries
        expect tablet.flights.sorted_by(it => it.number)
          == survey.flights.sorted_by(it => it.number)
        expect tablet.unreachable == if survey.is_complete { survey.unreachable } else { none }
        expect told.catch_up("id", survey).is_empty()
      }
    }
  }
}

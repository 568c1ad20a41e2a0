import ./planner { Planner }
import ./planning { plan_to_end, strips_over }
import ./samples { meadow }
import ./tablet { Tablet }

type Few = Int where 0 <= it <= 4

type Step =
  | plan_one
  | plan_all
  | fly(position: Few)
  | report(battery: Few, charge: Few)
  | wind(force: Few)
  | land(number: Few, strips: Few)
  | tell

fn meadow_survey() -> Survey { Survey(meadow(), 90, strips_over(meadow()), [300, 300, 300]) }

fn blowing(force: Few) -> Wind { Wind { to_east_cm_s: 200 * force, to_north_cm_s: 0 } }

// Other calls can do any number of things to a survey between two of one tablet's updates.
test "a tablet holds just what's saved, however much has happened since it was last told" (
  steps: List<Step>,
) {
  var survey = meadow_survey(), told = Told(), tablet = Tablet {}
  for step in steps + [:tell] {
    match step {
      :plan_one => if not survey.is_complete {
        Planner.for_survey(survey).next_step(survey).apply_to(edit survey)
      }
      :plan_all => plan_to_end(edit survey)
      :fly(position) => if survey.flights.get(position)?.number is some(number) {
        survey.mark_flown(number)
      }
      :report(battery, charge) => survey.report_battery(battery, 100 * charge) catch _ {}
      :wind(force) => survey.report_wind(blowing(force))
      :land(number, strips) => survey.report_landing(number, strips) catch _ {}
      :tell => {
        for event in told.catch_up("id", survey) {
          expect event is not :error(_)
          tablet.follow(event)
        }

        expect tablet.batteries == survey.batteries and tablet.wind == survey.wind()
        expect tablet.flights.sorted_by(it => it.number)
          == survey.flights.sorted_by(it => it.number)
        expect tablet.unreachable == if survey.is_complete { survey.unreachable } else { none }
        expect told.catch_up("id", survey).is_empty()
      }
    }
  }
}

test "a flight that got new times before its mark is sent again, and the mark is confirmed" {
  var survey = meadow_survey(), told = Told()
  plan_to_end(edit survey)
  _ = told.catch_up("id", survey)

  survey.report_wind(blowing(1))
  plan_to_end(edit survey)
  survey.mark_flown(1)
  told.confirm_flown(1)
  expect told.catch_up("id", survey) is [:replan(replan), :flight(first), .., :flown(mark)]
    and replan.withdrawn == [1, 2, 3]
    and first == survey.flights[0]
    and mark.flight == 1
}

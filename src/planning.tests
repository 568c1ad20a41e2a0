// Makes whole plans for the tests, without a server.
import ./airspace { Airspace }
import ./drone { Batteries }
import ./geometry { Segment }
import ./model
import ./planner { Planner }
import ./site { Site }
import ./survey { Survey }
import ./sweep

pub fn strips_over(site: Site, bearing: F64 = 90.0, longest_cm: F64 = 50_000.0) -> List<Segment> {
  sweep.strips(site, bearing, longest_cm) else panic("there are too many strips")
}

// Laying out an airspace is slow, so a test that plans one site many times can pass its own.
pub fn plan_to_end(edit survey: Survey, airspace: Frozen<Airspace>? = none) {
  planner = airspace.map(it => Planner(it, survey.strips)) else Planner.for_survey(survey)
  while not survey.is_complete { planner.next_step(survey).apply_to(edit survey) }
}

// Returns the survey with its plan finished, once the model has found that it keeps the rules.
pub fn audited(take survey: Survey) -> Survey {
  plan_to_end(edit survey)
  model.audit(survey)
  survey
}

// The same, for a new survey of a whole site. The model also judges where each flight goes home.
pub fn planned(
  site: Site,
  batteries: Batteries,
  bearing: Int = 90,
  longest_cm: F64 = 50_000.0,
) -> Survey {
  survey = audited(Survey(site, bearing, strips_over(site, F64(bearing), longest_cm), batteries))
  model.audit_room(survey)
  survey
}

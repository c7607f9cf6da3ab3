// Carries what's proved of the plan's indexes over to the scenario's names. It's all for proofs,
// and none of it runs.

import ./crossing { reports }
import ./dossier
import ./plan { Procedure, Step, are_distinct, are_steps_of, is_trip_of }
import ./report { Crossing }
import ./rules
import ./scenario { Approval, Scenario, Truck }
import ./story
import ./traffic { is_fair, is_parked, parked, passages, was_filled }
import ./visit { Visit }

pub spec fn has_distinct_names(scenario: Scenario) -> Bool {
  are_distinct(scenario.approvals.map(approval => approval.name))
    and are_distinct(scenario.cargoes.map(cargo => cargo.name))
}

// The crossing reports a finished visit, which was the truck's.
pub spec fn is_crossing_of(
  crossing: Crossing,
  visit: Visit,
  truck: Truck,
  scenario: Scenario,
) -> Bool {
  has_distinct_names(scenario)
    and is_trip_of(visit.dossier.trip, truck, scenario)
    and visit.is_finished(scenario.until)
    and reports(crossing, visit)
}

proof fn depends_by_name(steps: [Step], index: Int, document: Str, scenario: Scenario) {
  require 0 <= index < steps.size, are_steps_of(steps, scenario)
  claim if dossier.depends_on(steps, index, document) {
    every hops in index..steps.size {
      rules.depends_within(scenario.approvals, steps[index].name, document, hops)
    }
  }

  decreases index

  prove every earlier in steps[index].relies_on {
    if earlier < index and dossier.depends_on(steps, earlier, document) {
      every hops in earlier..steps.size {
        rules.depends_within(scenario.approvals, steps[earlier].name, document, hops)
      }
    }
  } by {
    depends_by_name(steps, earlier, document, scenario)
  }
}

proof fn depends_by_index(
  procedure: Procedure,
  index: Int,
  document: Str,
  scenario: Scenario,
  hops: Int,
) {
  spec steps = procedure.steps

  require 0 <= index < steps.size, are_steps_of(steps, scenario), has_distinct_names(scenario)

  claim if rules.depends_within(scenario.approvals, steps[index].name, document, hops) {
    dossier.depends_on(steps, index, document)
  }

  decreases hops

  if hops <= 0 { return }
  prove every earlier in steps[index].relies_on {
    if rules.depends_within(scenario.approvals, steps[earlier].name, document, hops - 1) {
      dossier.depends_on(steps, earlier, document)
    }
  } by {
    depends_by_index(procedure, earlier, document, scenario, hops - 1)
  }
}

proof fn depends_alike(procedure: Procedure, index: Int, document: Str, scenario: Scenario) {
  spec steps = procedure.steps

  require 0 <= index < steps.size, are_steps_of(steps, scenario), has_distinct_names(scenario)

  claim rules.depends_on(scenario.approvals, steps[index].name, document)
    == dossier.depends_on(steps, index, document)

  depends_by_name(steps, index, document, scenario)
  prove if dossier.depends_on(steps, index, document) {
    rules.depends_within(scenario.approvals, steps[index].name, document, index)
  }

  prove every hops: Size {
    if rules.depends_within(scenario.approvals, steps[index].name, document, hops) {
      dossier.depends_on(steps, index, document)
    }
  } by {
    depends_by_index(procedure, index, document, scenario, hops)
  }
}

proof fn step_is_corrected(
  crossing: Crossing,
  visit: Visit,
  truck: Truck,
  scenario: Scenario,
  index: Int,
) {
  spec trip = visit.dossier.trip

  require is_crossing_of(crossing, visit, truck, scenario), 0 <= index < trip.procedure.steps.size

  spec name = trip.procedure.steps[index].name
  claim rules.is_reopened_exactly(scenario, truck, crossing, name)
  claim rules.has_no_stale_permit(scenario, truck, crossing, name)

  prove every correction in truck.corrections {
    rules.depends_on(scenario.approvals, name, correction.document)
      == dossier.depends_on(trip.procedure.steps, index, correction.document)
  } by {
    depends_alike(trip.procedure, index, correction.document, scenario)
  }

  prove every minute: Int {
    rules.is_corrected(scenario, truck, crossing, name, minute)
      == (minute <= visit.clock and story.is_corrected(trip, index, minute))
  }

  prove story.heeds(
    rules.story_of(crossing.events, name),
    visit.dossier.progress[index],
    trip,
    index,
    visit.clock,
  )
}

pub proof fn corrections_are_kept(
  crossing: Crossing,
  visit: Visit,
  truck: Truck,
  scenario: Scenario,
) {
  require is_crossing_of(crossing, visit, truck, scenario)
  claim rules.keeps_corrections(scenario, truck, crossing)

  prove every index, step in visit.dossier.trip.procedure.steps {
    rules.is_reopened_exactly(scenario, truck, crossing, step.name)
      and rules.has_no_stale_permit(scenario, truck, crossing, step.name)
  } by {
    step_is_corrected(crossing, visit, truck, scenario, index)
  }
}

proof fn parked_alike(crossings: [Crossing], visits: [Visit], minute: Int) {
  require crossings.size == visits.size,
    every index, visit in visits { reports(crossings[index], visit) }
  claim crossings.count(crossing => rules.is_in_yard(crossing, minute))
    == parked(passages(visits), minute)
}

pub proof fn yard_is_kept(crossings: [Crossing], visits: [Visit], scenario: Scenario) {
  require crossings.size == visits.size,
    every index, visit in visits { reports(crossings[index], visit) }
  require is_fair(passages(visits))
  require every minute in 0..=scenario.until {
    was_filled(passages(visits), scenario.yard_spaces, minute)
  }

  claim rules.fills_yard(scenario, crossings) and rules.enters_in_turn(crossings)

  prove every minute in 0..=scenario.until {
    crossings.count(crossing => rules.is_in_yard(crossing, minute))
      == parked(passages(visits), minute)
  } by {
    parked_alike(crossings, visits, minute)
  }
}

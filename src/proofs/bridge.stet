// Carries what's proved of the plan's indexes over to the scenario's names. It's all for proofs,
// and none of it runs.

import /src/crossing { reports }
import /src/desk { Desk }
import /src/dossier
import /src/names { are_distinct }
import /src/plan { is_trip_of }
import /src/procedure { Procedure, Step, are_steps_of }
import /src/report { Crossing, Event }
import /src/rules
import /src/scenario { Approval, Scenario, Truck }
import /src/visit { Visit }
import ./story
import ./workload { all_logged, is_staffed, logged, logged_among }

pub spec fn has_distinct_names(scenario: Scenario) -> Bool {
  are_distinct(scenario.approvals.map(approval => approval.name))
    and are_distinct(scenario.cargoes.map(cargo => cargo.name))
    and are_distinct(scenario.offices.map(office => office.name))
}

// The crossing reports a finished visit, which was the truck's.
pub spec fn is_crossing_of(
  crossing: Crossing,
  visit: Visit,
  truck: Truck,
  scenario: Scenario,
) -> Bool {
  has_distinct_names(scenario)
    and is_trip_of(visit.dossier.trip, truck, scenario)
    and visit.is_finished(scenario.until)
    and reports(crossing, visit)
}

proof fn depends_by_name(steps: [Step], index: Int, document: Str, scenario: Scenario) {
  require 0 <= index < steps.size, are_steps_of(steps, scenario)
  claim if dossier.depends_on(steps, index, document) {
    every hops in index..steps.size {
      rules.depends_within(scenario.approvals, steps[index].name, document, hops)
    }
  }

  decreases index

  prove every earlier in steps[index].relies_on {
    if earlier < index and dossier.depends_on(steps, earlier, document) {
      every hops in earlier..steps.size {
        rules.depends_within(scenario.approvals, steps[earlier].name, document, hops)
      }
    }
  } by {
    depends_by_name(steps, earlier, document, scenario)
  }
}

proof fn depends_by_index(
  procedure: Procedure,
  index: Int,
  document: Str,
  scenario: Scenario,
  hops: Int,
) {
  spec steps = procedure.steps

  require 0 <= index < steps.size, are_steps_of(steps, scenario), has_distinct_names(scenario)

  claim if rules.depends_within(scenario.approvals, steps[index].name, document, hops) {
    dossier.depends_on(steps, index, document)
  }

  decreases hops

  if hops <= 0 { return }
  prove every earlier in steps[index].relies_on {
    if rules.depends_within(scenario.approvals, steps[earlier].name, document, hops - 1) {
      dossier.depends_on(steps, earlier, document)
    }
  } by {
    depends_by_index(procedure, earlier, document, scenario, hops - 1)
  }
}

proof fn depends_alike(procedure: Procedure, index: Int, document: Str, scenario: Scenario) {
  spec steps = procedure.steps

  require 0 <= index < steps.size, are_steps_of(steps, scenario), has_distinct_names(scenario)

  claim rules.depends_on(scenario.approvals, steps[index].name, document)
    == dossier.depends_on(steps, index, document)

  depends_by_name(steps, index, document, scenario)
  prove if dossier.depends_on(steps, index, document) {
    rules.depends_within(scenario.approvals, steps[index].name, document, index)
  }

  prove every hops: Size {
    if rules.depends_within(scenario.approvals, steps[index].name, document, hops) {
      dossier.depends_on(steps, index, document)
    }
  } by {
    depends_by_index(procedure, index, document, scenario, hops)
  }
}

proof fn step_is_corrected(
  crossing: Crossing,
  visit: Visit,
  truck: Truck,
  scenario: Scenario,
  index: Int,
) {
  spec trip = visit.dossier.trip

  require is_crossing_of(crossing, visit, truck, scenario), 0 <= index < trip.procedure.steps.size

  spec name = trip.procedure.steps[index].name
  claim rules.is_reopened_exactly(scenario, truck, crossing, name)
  claim rules.has_no_stale_permit(scenario, truck, crossing, name)

  prove every correction in truck.corrections {
    rules.depends_on(scenario.approvals, name, correction.document)
      == dossier.depends_on(trip.procedure.steps, index, correction.document)
  } by {
    depends_alike(trip.procedure, index, correction.document, scenario)
  }

  prove story.heeds(
    rules.story_of(crossing.events, name),
    visit.dossier.progress[index],
    trip,
    index,
    visit.clock,
  )
}

pub proof fn corrections_are_kept(
  crossing: Crossing,
  visit: Visit,
  truck: Truck,
  scenario: Scenario,
) {
  require is_crossing_of(crossing, visit, truck, scenario)
  claim rules.keeps_corrections(scenario, truck, crossing)

  prove every index, step in visit.dossier.trip.procedure.steps {
    rules.is_reopened_exactly(scenario, truck, crossing, step.name)
      and rules.has_no_stale_permit(scenario, truck, crossing, step.name)
  } by {
    step_is_corrected(crossing, visit, truck, scenario, index)
  }
}

// The office has the approval in hand, and it's one of these steps.
spec fn is_among(
  approval: Approval,
  steps: [Step],
  events: [Event],
  office: Str,
  minute: Int,
) -> Bool {
  approval.office == office
    and rules.is_in_hand(rules.story_of(events, approval.name), minute)
    and any step in steps { step.name == approval.name }
}

proof fn workload_among(
  steps: [Step],
  count: Int,
  events: [Event],
  scenario: Scenario,
  office: Int,
  minute: Int,
) {
  require are_steps_of(steps, scenario), has_distinct_names(scenario)
  require 0 <= count <= steps.size, 0 <= office < scenario.offices.size

  spec name = scenario.offices[office].name
  claim scenario.approvals.count(each => is_among(each, steps[..count], events, name, minute))
    <= logged_among(steps[..count], events, office, minute)

  decreases count

  if count == 0 { return }
  workload_among(steps, count - 1, events, scenario, office, minute)
  count_differs_at(
    scenario.approvals,
    steps[count - 1].approval_index,
    each => is_among(each, steps[..count], events, name, minute),
    each => is_among(each, steps[..count - 1], events, name, minute),
  )
}

proof fn workload_is_logged(
  crossing: Crossing,
  visit: Visit,
  scenario: Scenario,
  office: Int,
  minute: Int,
) {
  spec steps = visit.dossier.trip.procedure.steps

  require reports(crossing, visit),
    are_steps_of(steps, scenario),
    has_distinct_names(scenario),
    0 <= office < scenario.offices.size

  claim rules.workload(scenario, crossing, scenario.offices[office], minute)
    <= logged(visit, office, minute)

  workload_among(steps, steps.size, visit.events, scenario, office, minute)
}

proof fn workloads_are_logged(
  crossings: [Crossing],
  visits: [Visit],
  scenario: Scenario,
  office: Int,
  minute: Int,
) {
  require crossings.size == visits.size,
    has_distinct_names(scenario),
    0 <= office < scenario.offices.size
  require every index, visit in visits {
    reports(crossings[index], visit) and are_steps_of(visit.dossier.trip.procedure.steps, scenario)
  }

  claim crossings.sum(
    crossing => rules.workload(scenario, crossing, scenario.offices[office], minute)
  ) <= all_logged(visits, office, minute)
  decreases visits.size

  if visits.size == 0 { return }
  last = visits.size - 1
  workloads_are_logged(crossings[..last], visits[..last], scenario, office, minute)
  workload_is_logged(crossings[last], visits[last], scenario, office, minute)
}

pub proof fn staff_is_kept(
  crossings: [Crossing],
  visits: [Visit],
  desks: [Desk],
  scenario: Scenario,
) {
  require crossings.size == visits.size,
    has_distinct_names(scenario),
    desks.size == scenario.offices.size
  require every index, visit in visits {
    reports(crossings[index], visit) and are_steps_of(visit.dossier.trip.procedure.steps, scenario)
  }

  require every index, desk in desks { desk.office.officers == scenario.offices[index].officers }
  require is_staffed(visits, desks, scenario.until + 1)
  claim every office in scenario.offices { rules.is_within_staff(scenario, crossings, office) }

  prove every index, office in scenario.offices {
    every minute in 0..=scenario.until {
      crossings.sum(crossing => rules.workload(scenario, crossing, office, minute))
        <= office.officers
    }
  } by {
    workloads_are_logged(crossings, visits, scenario, index, minute)
  }
}

pub proof fn leaves_with_permits(
  crossing: Crossing,
  visit: Visit,
  truck: Truck,
  scenario: Scenario,
) {
  require is_crossing_of(crossing, visit, truck, scenario)
  claim rules.has_known_cargo(scenario, truck) and every approval in scenario.approvals {
    if rules.is_required(scenario, truck, approval) { rules.left_with(crossing, approval) }
  }
}

pub proof fn hours_are_kept(crossing: Crossing, visit: Visit, truck: Truck, scenario: Scenario) {
  require is_crossing_of(crossing, visit, truck, scenario)
  claim rules.works_in_hours(scenario, crossing)

  prove every index, step in visit.dossier.trip.procedure.steps {
    rules.keeps_hours(rules.story_of(crossing.events, step.name), step.approval, step.hours)
  } by {
    prove story.is_in_hours(
      rules.story_of(crossing.events, step.name),
      visit.dossier.progress[index],
      step,
    )
  }
}

pub proof fn permits_are_earned(
  crossing: Crossing,
  visit: Visit,
  truck: Truck,
  scenario: Scenario,
) {
  require is_crossing_of(crossing, visit, truck, scenario)
  claim rules.earns_permits(scenario, crossing)

  prove every index, step in visit.dossier.trip.procedure.steps {
    story.tells(
      rules.story_of(crossing.events, step.name),
      visit.dossier.progress[index],
      visit.clock,
    )
  } by {
    prove story.heeds(
      rules.story_of(crossing.events, step.name),
      visit.dossier.progress[index],
      visit.dossier.trip,
      index,
      visit.clock,
    )
  }
}

// Each truck's crossing keeps the rules on its own permits, corrections and hours of work.
pub proof fn trucks_keep_rules(crossings: [Crossing], visits: [Visit], scenario: Scenario) {
  require crossings.size == scenario.trucks.size, visits.size == scenario.trucks.size
  require every index, truck in scenario.trucks {
    is_crossing_of(crossings[index], visits[index], truck, scenario)
  }

  claim every index, truck in scenario.trucks {
    rules.keeps_corrections(scenario, truck, crossings[index])
      and rules.works_in_hours(scenario, crossings[index])
      and rules.earns_permits(scenario, crossings[index])
  } by {
    permits_are_earned(crossings[index], visits[index], truck, scenario)
    hours_are_kept(crossings[index], visits[index], truck, scenario)
    corrections_are_kept(crossings[index], visits[index], truck, scenario)
  }

  claim every index, truck in scenario.trucks {
    rules.has_known_cargo(scenario, truck) and every approval in scenario.approvals {
      if rules.is_required(scenario, truck, approval) {
        rules.left_with(crossings[index], approval)
      }
    }
  } by {
    // The prover can find this by itself, but only after a long search.
    leaves_with_permits(crossings[index], visits[index], truck, scenario)
  }
}

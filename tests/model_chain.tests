// What a chain should follow in each minute, worked out from a finished model by NOTES.md's rule.

import ./model { Case, Model }

pub type Subject = yard | document(Text) | approval(Text) | gate

// One for each minute of the vehicle's stay.
pub fn subjects(model: Model, index: Size) -> List<Subject> {
  vehicle = model.vehicles[index]
  var found = List<Subject>()
  for minute in reverse vehicle.truck.arrives..(vehicle.departed else model.scenario.until) {
    // What a later minute was spent on is followed back for as long as it was outstanding.
    var subject = if found.last() is some(later) and is_outstanding(model, index, later, minute) {
      copy later
    } else if is_outstanding(model, index, :gate, minute) {
      Subject.gate
    } else {
      settled_last(model, index, needs_of_truck(model, index), minute)
    }

    while subject is :approval(name) and not model.case_of(index, name).diary.has(minute) {
      subject = settled_last(model, index, needs_of(model, model.case_of(index, name)), minute)
    }

    found.push(subject)
  }

  found.reversed()
}

// These two list the needs in the order that settles a tie.
fn needs_of_truck(model: Model, index: Size) -> List<Subject> {
  var needs: List<Subject> = [:yard]
  for case in model.cases {
    if case.vehicle == index { needs.push(:approval(case.approval.name)) }
  }

  needs
}

fn needs_of(model: Model, case: Case) -> List<Subject> {
  lodged = model.vehicles[case.vehicle].truck.lodged.map(paper => paper.document)
  var needs = List<Subject>()
  if case.approval.is_inspection or case.approval.documents.any(name => not lodged.has(name)) {
    needs.push(:yard)
  }

  for name in case.approval.documents {
    if lodged.has(name) { needs.push(:document(name)) }
  }

  for name in case.approval.relies_on { needs.push(:approval(name)) }
  needs
}

// Lets time run on from `minute`, and drops each need as it's settled, until just the last are
// left.
fn settled_last(model: Model, index: Size, needs: [Subject], minute: Int) -> Subject {
  var left = needs.filter(need => is_outstanding(model, index, need, minute))
  for later in minute + 1..=model.scenario.until {
    if left.size == 1 or left.all(need => not is_outstanding(model, index, need, later)) { break }
    left.retain(need => is_outstanding(model, index, need, later))
  }

  left[0]
}

fn is_outstanding(model: Model, index: Size, need: Subject, minute: Int) -> Bool {
  vehicle = model.vehicles[index]
  match need {
    :yard => vehicle.is_on_road(minute)
    :document(name) =>
      vehicle.truck.lodged.any(paper => paper.document == name and paper.at > minute)
    :approval(name) => {
      latest = model.case_of(index, name).events.last_where(((at, _)) => at <= minute)
      latest is not some((_, :granted))
    }
    :gate => {
      // It only counts while nothing else keeps the truck.
      for other in needs_of_truck(model, index) {
        if is_outstanding(model, index, other, minute) { return false }
      }

      not model.is_gate_open(minute)
    }
  }
}

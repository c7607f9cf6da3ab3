// The terms that the claims about trips are stated in.

part of plan

// Nothing in it happens before minute 0.
pub spec fn Trip.is_in_time(self) -> Bool {
  @arrives >= 0
    and (every filing in @lodged { filing.at >= 0 })
    and every filing in @corrections { filing.at >= 0 }
}

// Each step has its approval's terms, and the hours of the office that it points to.
pub spec fn Trip.is_served_by(self, offices: [Staffing]) -> Bool {
  every step in @procedure.steps {
    has_terms_of(step, step.approval)
      and step.office < offices.size
      and step.hours == offices[step.office].calendar.hours
  }
}

// The trip has the truck's own facts, and a step for just the approvals that its cargo lists.
pub spec fn is_trip_of(trip: Trip, truck: Truck, scenario: Scenario) -> Bool {
  trip.truck == truck.name
    and trip.arrives == truck.arrives
    and trip.lodged == truck.lodged
    and trip.corrections == truck.corrections
    and any cargo in scenario.cargoes {
      cargo.name == truck.cargo and is_procedure_of(trip.procedure.steps, cargo, scenario)
    }
}

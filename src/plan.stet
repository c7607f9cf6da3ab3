// A scenario that has been checked, and whose names have been looked up.

part proofs/plan

import ./areas {
  Area, are_areas_of, areas_of, is_own_area, lanes_by_cargo, own_area_of, shared_area,
}
import ./gate { Gate }
import ./names { Names, are_distinct }
import ./procedure { Catalog, Procedure, has_terms_of, is_procedure_of }
import ./ranges { check_minutes, check_range, check_shifts, checked_count }
import ./scenario { Filing, Problem, Scenario, Truck }
import ./staffing { Staffing, is_staffing_of, staffing_of }

pub data Plan {
  areas: List<Area>,  // The shared one, and then one for each of the scenario's lanes.
  gate: Gate,
  offices: List<Staffing>,
  trips: List<Trip>,  // In the order of the scenario's trucks.
  until: Int,
}

// One truck's visit to the post.
pub data Trip {
  truck: Text,
  arrives: Int,
  // An index into the plan's areas: that of its lane, or the shared one if it's in no lane.
  own_area: Size = shared_area,
  is_priority: Bool = false,
  procedure: Frozen<Procedure>,
  lodged: List<Filing>,
  corrections: List<Filing>,
}

// Whether the post has heard of the truck, by its arrival or a lodged document.
pub fn Trip.is_known(self, now: Int) -> Bool {
  @arrives <= now or @lodged.any(filing => filing.at <= now)
}

// When a document is lodged, or none if the driver carries it.
pub fn Trip.lodged_at(self, document: Str) -> Int? {
  @lodged.first_where(filing => filing.document == document)?.at
}

pub fn Plan.of(scenario: Scenario) -> Plan fails Problem {
  claim if succeeds {
    result.until == scenario.until
      and result.gate.hours == scenario.gate_hours
      and result.trips.size == scenario.trucks.size
      and every index, trip in result.trips { is_trip_of(trip, scenario.trucks[index], scenario) }
  }

  claim if succeeds {
    are_areas_of(result.areas, scenario.lanes, scenario.yard_spaces)
      and every index, trip in result.trips {
        trip.own_area < result.areas.size
          and is_own_area(trip.own_area, scenario.trucks[index].cargo, scenario.lanes)
      }
  }

  claim if succeeds {
    are_distinct(scenario.approvals.map(approval => approval.name))
      and are_distinct(scenario.cargoes.map(cargo => cargo.name))
      and are_distinct(scenario.offices.map(office => office.name))
  }

  claim if succeeds {
    result.offices.size == scenario.offices.size
      and every index, office in scenario.offices { is_staffing_of(result.offices[index], office) }
  }

  claim if succeeds {
    result.until >= 0
      and every trip in result.trips { trip.is_in_time() and trip.is_served_by(result.offices) }
  }

  check_minutes(scenario.until, 0, "the end of the run")
  yard_spaces = checked_count(scenario.yard_spaces, "the number of yard spaces")
  check_shifts(scenario.gate_hours, "the gate")

  offices = scenario.offices.map(staffing_of)
  office_names = Names.of("office", offices.map(office => office.name))
  approval_names = Names.of("approval", scenario.approvals.map(approval => approval.name))
  cargo_names = Names.of("cargo", scenario.cargoes.map(cargo => cargo.name))
  _ = Names.of("truck", scenario.trucks.map(truck => truck.name))

  catalog = Catalog.of(scenario, approval_names, offices, office_names)
  procedures = scenario.cargoes.map(cargo => Frozen.of(catalog.procedure_of(cargo, scenario)))
  areas = areas_of(scenario.lanes, yard_spaces)
  cargo_lanes = lanes_by_cargo(scenario.lanes, cargo_names)

  documents = Set.of(scenario.approvals.flat_map(approval => approval.documents))
  trips = scenario.trucks.map(truck => {
    check_truck(truck, documents, scenario.until)
    cargo = cargo_names.index_of(truck.cargo, "truck '{truck.name}'")
    lane = cargo_lanes.get(truck.cargo)
    Trip {
      truck: truck.name,
      arrives: truck.arrives,
      own_area: own_area_of(truck, lane, areas),
      is_priority: lane is some(index) and scenario.lanes[index].is_priority,
      procedure: procedures[cargo],
      lodged: truck.lodged,
      corrections: truck.corrections,
    }
  })

  // These two steps keep the search for the claims short.
  prove every index, trip in trips { is_trip_of(trip, scenario.trucks[index], scenario) }
  prove every trip in trips { trip.is_in_time() }
  Plan { areas, gate: Gate.of(scenario.gate_hours), offices, trips, until: scenario.until }
}

fn check_truck(truck: Truck, documents: Set<Text>, until: Int) {
  claim if succeeds {
    truck.arrives >= 0 and every filing in truck.lodged + truck.corrections { filing.at >= 0 }
  }

  owner = "truck '{truck.name}'"
  check_range(truck.arrives, 0, until, "the arrival of {owner}")
  _ = Names.of("lodged document of {owner}", truck.lodged.map(filing => filing.document))
  for filing in truck.lodged + truck.corrections {
    check_minutes(filing.at, 0, "the time of '{filing.document}' for {owner}")

    // A misspelled document would otherwise be ignored.
    if not documents.has(filing.document) {
      message = "{owner} files '{filing.document}', which no approval reads"
      fail Problem { kind: :unknown_name, message }
    }
  }
}

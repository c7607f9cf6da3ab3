// Carries what's proved of the yard's areas over to the scenario's lanes. It's all for proofs, and
// none of it runs.

import /src/areas { Area, are_areas_of, is_own_area, shared_area }
import /src/crossing { reports, reports_lanes }
import /src/report { Crossing }
import /src/rules
import /src/scenario { Scenario }
import /src/visit { Visit }
import ./traffic { Passage, is_fair, is_parked, parked, passages, was_filled }

spec fn are_reported(crossings: [Crossing], visits: [Visit], areas: [Area]) -> Bool {
  crossings.size == visits.size and every index, visit in visits {
    reports(crossings[index], visit) and reports_lanes(crossings[index], visit, areas)
  }
}

// The crossing has the passage's times, and the lane names of its own area and of the one it parked
// in.
spec fn shows(crossing: Crossing, truck: Passage, areas: [Area]) -> Bool {
  crossing.arrived == truck.arrives
    and crossing.entered == truck.entered
    and crossing.departed == truck.departed
    and 0 <= truck.own_area < areas.size
    and 0 <= truck.area < areas.size
    and crossing.lane == areas[truck.own_area].lane_name
    and crossing.space_lane == areas[truck.area].lane_name
}

// A name stands for just one area, and only the shared one has none.
spec fn are_told_apart(areas: [Area]) -> Bool {
  every i, area in areas {
    (area.lane_name is none) == (i == shared_area)
      and every j, other in areas { i == j or area.lane_name != other.lane_name }
  }
}

spec fn are_shown(crossings: [Crossing], trucks: [Passage], areas: [Area]) -> Bool {
  crossings.size == trucks.size
    and are_told_apart(areas)
    and every index, truck in trucks { shows(crossings[index], truck, areas) }
}

pub proof fn lanes_are_kept(
  crossings: [Crossing],
  visits: [Visit],
  areas: [Area],
  scenario: Scenario,
) {
  require are_reported(crossings, visits, areas),
    are_areas_of(areas, scenario.lanes, scenario.yard_spaces)
  require visits.size == scenario.trucks.size,
    every index, truck in scenario.trucks {
      is_own_area(visits[index].dossier.trip.own_area, truck.cargo, scenario.lanes)
    }

  claim every index, truck in scenario.trucks {
    rules.names_lane(scenario, truck, crossings[index]) and rules.parks_in_lane(crossings[index])
  }
}

proof fn area_is_filled(
  crossings: [Crossing],
  trucks: [Passage],
  areas: [Area],
  area: Int,
  minute: Int,
) {
  require are_shown(crossings, trucks, areas), 0 <= area < areas.size
  require was_filled(trucks, area, areas[area].spaces, minute)
  claim rules.fills(crossings, areas[area].lane_name, areas[area].spaces, minute)

  prove crossings.count(
    crossing => crossing.space_lane == areas[area].lane_name and rules.is_in_yard(crossing, minute)
  ) == parked(trucks, area, minute)
}

spec fn parked_below(trucks: [Passage], area: Int, minute: Int) -> Int {
  trucks.count(truck => 0 <= truck.area < area and is_parked(truck, minute))
}

proof fn areas_add_up(trucks: [Passage], areas: [Area], minute: Int) {
  require every index, area in areas { parked(trucks, index, minute) <= area.spaces }
  claim parked_below(trucks, areas.size, minute) <= areas.sum(area => area.spaces)
  decreases areas.size

  if areas.size == 0 { return }
  areas_add_up(trucks, areas[..areas.size - 1], minute)
}

pub proof fn yard_is_kept(
  crossings: [Crossing],
  visits: [Visit],
  areas: [Area],
  scenario: Scenario,
) {
  require are_reported(crossings, visits, areas),
    are_areas_of(areas, scenario.lanes, scenario.yard_spaces)
  require is_fair(passages(visits))
  require every minute in 0..=scenario.until {
    every index, area in areas { was_filled(passages(visits), index, area.spaces, minute) }
  }

  claim rules.fills_yard(scenario, crossings) and rules.enters_in_turn(crossings)

  spec trucks = passages(visits)
  prove are_shown(crossings, trucks, areas)
  prove every minute in 0..=scenario.until {
    every index, area in areas { rules.fills(crossings, area.lane_name, area.spaces, minute) }
  } by {
    area_is_filled(crossings, trucks, areas, index, minute)
  }

  prove every minute in 0..=scenario.until {
    crossings.count(crossing => rules.is_in_yard(crossing, minute)) <= scenario.yard_spaces
  } by {
    areas_add_up(trucks, areas, minute)
  }
}

// Divides the yard into areas: first the shared spaces, and then each lane's, in the scenario's
// order.

part proofs/areas

import ./names { Names, are_distinct }
import ./ranges { check_range }
import ./scenario { Lane, Problem, Truck }

// The index of the area that any truck may use. It's also the own area of a truck that's in no
// lane.
pub const shared_area = 0

// The yard's spaces that are reserved for one lane, or else those that are shared.
pub data Area { lane_name: Text?, spaces: Size }

pub fn areas_of(lanes: [Lane], yard_spaces: Size) -> List<Area> {
  claim if succeeds {
    are_areas_of(result, lanes, yard_spaces) and result.size > shared_area
  }

  var unreserved = yard_spaces
  for index, lane in lanes {
    invariant unreserved == yard_spaces - lanes[..index].sum(each => each.spaces)

    if lane.name.is_empty() {
      fail Problem { kind: :out_of_range, message: "the name of lane {index + 1} is empty" }
    }

    check_range(lane.spaces, 0, Int.max_value(), "the number of spaces of lane '{lane.name}'")
    if lane.spaces > unreserved {
      message = "with lane '{lane.name}', more spaces are reserved than the yard's {yard_spaces}"
      fail Problem { kind: :out_of_range, message }
    }

    unreserved -= lane.spaces
  }

  _ = Names.of("lane", lanes.map(lane => lane.name))
  shared: List<Area> = [Area { lane_name: none, spaces: unreserved }]
  shared + lanes.map(lane => Area { lane_name: lane.name, spaces: lane.spaces })
}

// For each cargo that's in a lane, that lane's index in the scenario.
pub fn lanes_by_cargo(lanes: [Lane], cargo_names: Names) -> Map<Text, Size> {
  claim if succeeds {
    every cargo: Text {
      every index, lane in lanes { lane.cargoes.has(cargo) == (result.get(cargo) == index) }
    }
  }

  var found = Map<Text, Size>()
  for index, lane in lanes {
    for done, cargo in lane.cargoes {
      invariant every each, other in found { other <= index and lanes[other].cargoes.has(each) }
      invariant every earlier in 0..index {
        every each in lanes[earlier].cargoes { found.get(each) == earlier }
      }

      invariant every each in lane.cargoes[..done] { found.get(each) == index }

      _ = cargo_names.index_of(cargo, "lane '{lane.name}'")
      if found.get(cargo) is some(other) and other != index {
        message = "cargo '{cargo}' is in two lanes, '{lanes[other].name}' and '{lane.name}'"
        fail Problem { kind: :duplicate_name, message }
      }

      found[cargo] = index
    }
  }

  found
}

// The index of the area that goes with a truck's lane. The shared area comes first, so each lane's
// is one later than the lane itself is in the scenario.
pub fn own_area_of(truck: Truck, lane: Size?, areas: [Area]) -> Size {
  own_area = if lane is some(index) { index + 1 } else { shared_area }
  if areas[own_area].spaces == 0 and areas[shared_area].spaces == 0 {
    message = "truck '{truck.name}' could use no space, since all are reserved for other cargoes"
    fail Problem { kind: :out_of_range, message }
  }

  own_area
}

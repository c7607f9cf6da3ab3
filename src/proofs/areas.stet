// The terms that the claims about areas are stated in.

part of areas

// Each lane has its own spaces, and the rest of the yard is shared.
pub spec fn are_areas_of(areas: [Area], lanes: [Lane], yard_spaces: Int) -> Bool {
  opaque

  areas.size == lanes.size + 1
    and areas[shared_area].lane_name is none
    and areas[shared_area].spaces == yard_spaces - lanes.sum(lane => lane.spaces)
    and areas.sum(area => area.spaces) == yard_spaces
    and are_distinct(lanes.map(lane => lane.name))
    and every index in 1..areas.size {
      areas[index].lane_name == lanes[index - 1].name
        and areas[index].spaces == lanes[index - 1].spaces
    }
}

// The area is that of the only lane that lists the cargo, or is the shared one if no lane does.
pub spec fn is_own_area(area: Int, cargo: Str, lanes: [Lane]) -> Bool {
  opaque

  every index, lane in lanes { lane.cargoes.has(cargo) == (area == index + 1) }
}

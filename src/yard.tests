test "trucks enter in order of arrival, each in place of one that left" {
  var yard = Yard.new([2], List.filled(8, shared_area))
  for now, truck in [7, 3, 5] { yard.arrive(truck, now) }
  expect yard.admit(2) == Admission { truck: 7, arrived: 0, area: shared_area, last_parked: none }
  expect yard.admit(2) == Admission { truck: 3, arrived: 1, area: shared_area, last_parked: none }
  expect yard.admit(2) is none

  yard.vacate(shared_area, 3)
  expect yard.admit(9) == Admission { truck: 5, arrived: 2, area: shared_area, last_parked: 3 }
}

test "a blockage lasts for as long as anyone is on the road" {
  var yard = Yard.new([1], List.filled(4, shared_area))
  yard.arrive(0, 5)
  _ = yard.admit(5)
  expect yard.blockages(100).is_empty()

  yard.arrive(1, 10)
  yard.arrive(2, 20)
  for (truck, now) in [(0, 30), (1, 40)] {
    yard.vacate(shared_area, truck)
    _ = yard.admit(now)
  }

  yard.arrive(3, 50)
  expect yard.blockages(100) == [
    Blockage { from: 10, to: 40, longest_queue: 2 },
    Blockage { from: 50, to: 100, longest_queue: 1 },
  ]
}

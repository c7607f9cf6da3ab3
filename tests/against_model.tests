import /borderpost { run }
import /src/report { Blockage, Crossing }
import ./invented { invented_scenario }
import ./model { Model }

test "trucks, papers and blockages move as they do in the model" (seed: u32) {
  expect_same_run(seed)
}

test "so they do in a fixed set of scenarios" {
  set_time_limit(120s)
  for seed in 0..1500 { expect_same_run(seed) }
}

fn expect_same_run(seed: Int) {
  scenario = invented_scenario(seed)
  report = run(scenario)
  model = Model.after(scenario)
  expect report.crossings.size == scenario.trucks.size
  for index, crossing in report.crossings { expect_same_crossing(crossing, model, index) }
  expect report.blockages == blockages(model)
}

fn expect_same_crossing(crossing: Crossing, model: Model, index: Size) {
  vehicle = model.vehicles[index]
  expect (crossing.truck, crossing.arrived) == (vehicle.truck.name, vehicle.truck.arrives)
  expect (crossing.entered, crossing.departed) == (vehicle.entered, vehicle.departed)
  expect crossing.events.map(event => event.at).is_sorted()

  cases = model.cases.filter(case => case.vehicle == index)
  expect crossing.events.size == cases.sum(case => case.events.size)
  for case in cases {
    name = case.approval.name
    events = crossing.events.filter(event => event.approval == name)
    expect events.map(event => (event.at, event.kind)) == case.events
    expect crossing.permits.first_where(permit => permit.approval == name)?.granted == case.granted
  }
}

fn blockages(model: Model) -> List<Blockage> {
  queue = List.filled_by(model.scenario.until, minute => {
    model.vehicles.count(vehicle => vehicle.is_on_road(minute))
  })

  var found = List<Blockage>(), from = 0
  for lengths in queue.chunks_by(length => length > 0) {
    to = from + lengths.size
    if lengths.max() is some(longest_queue) and longest_queue > 0 {
      found.push(Blockage { from, to, longest_queue })
    }

    from = to
  }

  found
}

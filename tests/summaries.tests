// Short ways to say what came of a scenario.

import /borderpost { run }
import /src/report { Crossing }
import /src/scenario { Scenario }

// What the scenario is refused with, or else "accepted".
pub fn refusal(scenario: Scenario) -> Text {
  _ = run(scenario) catch problem { return "{problem.kind.name}: {problem}" }
  "accepted"
}

// When each truck left. They all have to.
pub fn departures(scenario: Scenario) -> List<Int> {
  run(scenario).crossings.map(crossing => crossing.departed else panic("a truck is stuck"))
}

// When each truck entered and left, and whose space it took, as in "F1 20-50 green".
pub fn passages(scenario: Scenario) -> List<Text> { run(scenario).crossings.map(passage) }

fn passage(crossing: Crossing) -> Text {
  entered = crossing.entered else {
    expect crossing.departed is none and crossing.space_lane is none
    return "{crossing.truck} never entered"
  }

  space = crossing.space_lane else "shared"
  departed = crossing.departed else return "{crossing.truck} still in {space} since {entered}"
  "{crossing.truck} {entered}-{departed} {space}"
}

// The links of one truck's chain, as in "20-50 review entry rework". A first round isn't shown.
pub fn chain(scenario: Scenario, truck: Str) -> List<Text> {
  crossing_of(scenario, truck).chain.map(link => {
    subject = if link.subject.is_empty() { "" } else { " {link.subject}" }
    round = if link.round is :first { "" } else { " {link.round.name}" }
    "{link.from}-{link.to} {link.kind.name}{subject}{round}"
  })
}

// One truck's events, as in "10 licence granted".
pub fn story(scenario: Scenario, truck: Str) -> List<Text> {
  crossing_of(scenario, truck).events.map(event => "{event.at} {event.approval} {event.kind.name}")
}

fn crossing_of(scenario: Scenario, truck: Str) -> Crossing {
  run(scenario).crossings.first_where(crossing => crossing.truck == truck) else panic("no truck")
}

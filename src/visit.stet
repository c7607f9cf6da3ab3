// A truck's dossier, with the record of what has happened to it.

import ./dossier { Dossier }
import ./plan { Trip }
import ./report { Event, EventKind }

pub data Visit { dossier: Dossier, events: List<Event> = [] }

pub fn Visit.new(trip: Trip) -> Visit { Visit { dossier: Dossier.new(trip) } }

pub fn Visit.log(edit self, now: Int, step: Size, kind: EventKind) {
  @events.push(Event { at: now, approval: @dossier.steps()[step].name, kind })
}

// Trucks in order of a minute, such as when each arrived or when it has to be looked at.

import sorted { SortedMap }

// This is a map with no values, because a SortedSet can't be used in proofs.
pub type Agenda { entries: SortedMap<(Int, Size), ()> }
  claim @entries.is_valid()

pub fn Agenda.new() -> Agenda {
  claim every minute: Int, truck: Size { not result.has(minute, truck) }

  Agenda { entries: SortedMap.new() }
}

pub spec fn Agenda.has(self, minute: Int, truck: Size) -> Bool {
  opaque

  Int.min_value() <= minute <= Int.max_value() and @entries.has((minute, truck))
}

pub fn Agenda.size(self) -> Size { @entries.size }

// The earliest entry. A tie goes to the truck that's listed first.
pub fn Agenda.first(self) -> (Int, Size)? {
  claim if result is some((minute, truck)) { @has(minute, truck) }
  claim every minute: Int, truck: Size {
    if @has(minute, truck) {
      result is some((due, first)) and (due < minute or (due == minute and first <= truck))
    }
  }

  @entries.first()?.key
}

pub fn Agenda.add(edit self, due: Int, added: Size) {
  claim every minute: Int, truck: Size {
    @has(minute, truck) == ((old self).has(minute, truck) or (minute == due and truck == added))
  }

  _ = @entries.put((due, added), ())
}

pub fn Agenda.remove(edit self, due: Int, removed: Size) {
  claim every minute: Int, truck: Size {
    @has(minute, truck) == ((old self).has(minute, truck) and (minute != due or truck != removed))
  }

  _ = @entries.remove((due, removed))
}

pub fn Agenda.remove_first(edit self) {
  spec first = (old self).first()

  claim every minute: Int, truck: Size {
    @has(minute, truck) == ((old self).has(minute, truck) and not (first == (minute, truck)))
  }

  _ = @entries.pop_first()
}

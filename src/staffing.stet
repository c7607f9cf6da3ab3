// An office that has been checked, and whose hours have been made into a calendar.

import ./calendar { Calendar }
import ./ranges { check_shifts, checked_count }
import ./scenario { Office, Problem }

pub data Staffing { name: Text, officers: Size, calendar: Calendar }

pub fn staffing_of(office: Office) -> Staffing {
  claim if succeeds { is_staffing_of(result, office) }

  owner = "office '{office.name}'"
  officers = checked_count(office.officers, "the number of officers in {owner}")
  check_shifts(office.hours, owner)

  calendar = Calendar.of(office.hours)
    else fail Problem { kind: :never_grantable, message: "{owner} never opens" }

  Staffing { name: office.name, officers, calendar }
}

pub spec fn is_staffing_of(staffing: Staffing, office: Office) -> Bool {
  staffing.name == office.name
    and staffing.officers == office.officers
    and staffing.calendar.hours == office.hours
}

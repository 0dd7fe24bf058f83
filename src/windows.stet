// The worker's list: when each test may next be done, and what it has to show.
import json { Json }
import time
import server/http { Request }
import server/verbs { Verbs }
import ./calendar { Day }
import ./judging { Test }
import ./load { Hundredths }
import ./roles { Reader }
import ./state { database, Equipment, Requirement }

pub fn add_routes(edit router: http.Router<Text>) { router.read("GET /windows", list) }

// In order of urgency.
type Status = overdue | open | not_yet_open

data NextWindow is Json {
  equipment_id: Text,
  equipment: Text,
  requirement_id: Text,
  requirement: Text,
  test: Test,
  status: Status,
  opens: time.Date,
  due: time.Date,
  was_due: time.Date?,
  minutes: Int,
  load_kw: Hundredths,
  max_reading_gap_minutes: Int?,
}

data Windows is Json { today: time.Date, windows: List<NextWindow> }

fn list(_: Reader, request: Request) -> Windows {
  today = calendar.day_of(Clock.now())
  database.read(request, state => {
    var windows = List<NextWindow>()
    for row in state.requirements.all() {
      requirement = row.value()
      if requirement.retired is not none { continue }
      equipment = state.equipment_of(requirement)
      windows.extend(
        Test.all.filter_map(which => next_window(row.key(), requirement, equipment, which, today))
      )
    }

    windows.sort_by(window => (Int(window.status), window.was_due else window.due))
    Windows { today: calendar.date_of(today), windows }
  })
}

// Returns none if that test isn't owed.
fn next_window(
  requirement_id: Str,
  requirement: Requirement,
  equipment: Equipment,
  which: Test,
  today: Day,
) -> NextWindow? {
  cycle = try requirement.standing.cycle_of(which)
  demand = match which {
    :regular => requirement.terms.demand(equipment.rated_kw)
    :heavier => requirement.terms.heavier_demand(equipment.rated_kw)
  }

  window = cycle.next_window(today)
  is_overdue = cycle.missed_by(today) > 0
  NextWindow {
    equipment_id: requirement.equipment,
    equipment: equipment.name,
    requirement_id,
    requirement: requirement.name,
    test: which,
    status: if is_overdue {
      :overdue
    } else if today < window.opens {
      :not_yet_open
    } else {
      :open
    },
    opens: calendar.date_of(window.opens),
    due: calendar.date_of(window.due),
    was_due: if is_overdue { calendar.date_of(cycle.due) } else { none },
    minutes: demand.minutes,
    load_kw: load.required_kw(demand.rated_kw, demand.percent),
    max_reading_gap_minutes: demand.max_gap_minutes,
  }
}

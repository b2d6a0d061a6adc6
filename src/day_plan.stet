// What to do with readings that arrive for a day, given what's already published for it.
import ./readings { Reading }
import ./tables { Table }

pub type Plan =
  | nothing_new
  | supplement(Table)  // list this beside the day's tables
  | whole_day(Table)   // list this in their place

// `published` has the readings of all the day's listed tables.
pub fn plan(published: Table, arrived: [Reading], has_room_for_supplement: Bool) -> Plan {
  // Afterward, the day's tables have each of these readings exactly once, and no others.
  claim if result is :nothing_new {
    every reading in arrived { published.readings.has(reading) }
  }

  claim if result is :supplement(late) {
    every reading: Reading {
      late.readings.has(reading) == (arrived.has(reading) and not published.readings.has(reading))
    }
  }

  claim if result is :whole_day(day) {
    every reading: Reading {
      day.readings.has(reading) == (arrived.has(reading) or published.readings.has(reading))
    }
  }

  // A table only flags the conflicts within it, so a conflict is never split between two.
  claim if result is :supplement(late) {
    every new in late.readings {
      every had in published.readings { not new.conflicts_with(had) }
    }
  }

  claim if result is :supplement(late) { has_room_for_supplement and late.readings.size > 0 }

  known = Set.of(published.readings)
  late = Table.of(arrived.filter(reading => not known.has(reading)))
  if late.readings.is_empty() { return :nothing_new }

  day = Table.of(published.readings + late.readings)
  is_small = late.readings.size <= published.readings.size
  if has_room_for_supplement and is_small and not has_new_conflict(day, known) {
    :supplement(late)
  } else {
    :whole_day(day)
  }
}

fn has_new_conflict(day: Table, known: Set<Reading>) -> Bool {
  day.rows().any(row => row.is_conflict and not known.has(row.reading))
}

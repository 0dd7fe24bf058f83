// The terms that tests send to the server. These records check nothing, so they can also hold what
// has to be refused. A field that's none is left out, and one that's `some(none)` is sent as null.
import format { Flat }
import json { Json }

pub data Step { minutes: Int, load_percent: Int }

// What a test asks for. Its fields are sent among those of the record that has it.
pub data Form { minutes: Int?? = none, load_percent: Int?? = none, steps: List<Step>?? = none }
pub type Asks = Flat<Form>

pub data HeavierTest {
  after_weak_tests: Int,
  weak_from_percent: Int?,
  within_days: Int,
  asks: Asks,
}

pub data SentTerms is Json {
  min_days: Int,
  max_days: Int,
  asks: Asks,
  max_reading_gap_minutes: Int? = none,
  counts_outages: Bool? = none,
  heavier_test: HeavierTest? = none,
}

pub fn steady(minutes: Int, load_percent: Int) -> Asks {
  Flat(Form { minutes: some(minutes), load_percent: some(load_percent) })
}

// Takes pairs of minutes and a percentage.
pub fn stepped(steps: [(Int, Int)]) -> Asks {
  Flat(Form { steps: some(steps.map(((minutes, load_percent)) => Step { minutes, load_percent })) })
}

pub fn SentTerms.with_heavier_test(
  self,
  after_weak_tests: Int = 2,
  weak_from_percent: Int? = none,
  within_days: Int = 30,
  asks: Asks = ninety_minutes,
) -> SentTerms {
  heavier_test = HeavierTest { after_weak_tests, weak_from_percent, within_days, asks }
  SentTerms { ..self, heavier_test }
}

pub const ninety_minutes = steady(minutes: 90, load_percent: 50)
pub const four_hours = steady(minutes: 240, load_percent: 75)
pub const load_bank_steps = stepped([(30, 50), (60, 75)])
pub const three_year_steps = stepped([(180, 30), (60, 75)])

pub const weekly = SentTerms {
  min_days: 5,
  max_days: 7,
  asks: steady(minutes: 10, load_percent: 0),
}

pub const monthly = SentTerms {
  min_days: 20,
  max_days: 40,
  asks: steady(minutes: 30, load_percent: 30),
}

pub const yearly = SentTerms { min_days: 300, max_days: 365, asks: load_bank_steps }
pub const three_yearly = SentTerms { min_days: 1_000, max_days: 1_095, asks: three_year_steps }

// Generated sequences of runs, entered in a State and read back as an inspector would.
import json
import ./history { History, Outcome, Period }
import ./load { Reading }
import ./state { Equipment }
import ./terms { HeavierTest, Terms }
import ./windows

// The intervals are short, so that a few steps reach every case.
const short_terms = Terms {
  min_days: 2,
  max_days: 4,
  minutes: 30,
  load_percent: 30,
  heavier_test: HeavierTest { after_weak_tests: 2, within_days: 3, minutes: 60, load_percent: 50 },
}

const first_day = 20_000

// The generator is rated at 100 kW.
table Effort | kw: Int | minutes: Int {
  idle       | 0       | 30
  light      | 29      | 60
  brief      | 50      | 29
  enough     | 30      | 30
  heavy      | 50      | 60
}

type FewDays = Int where 0 <= it <= 6

type Book { state: State, today: Day = first_day, run_ids: List<Text> = [] }

// This is 9 or 10 p.m. in Montana, depending on the season.
fn evening_of(day: Day) -> Signature {
  Signature { member: "1", name: "walt", at: Moment.epoch() + 24h * day + 28h }
}

fn Book.new() -> Book {
  var state = State {}
  state.equipment.insert("north", Equipment { name: "North", rated_kw: 100 })
  state.requirements.insert("often", Requirement {
    equipment: "north",
    name: "Often",
    terms: short_terms,
    last_done: first_day,
    added: evening_of(first_day),
    standing: Standing.first(short_terms, first_day, first_day),
  })

  Book { state }
}

// Logs a run at the first free hour, if there is one. It has a reading at that hour on each of the
// days, and one more after the effort's minutes. If the days skip one, it has to be refused.
fn Book.log(edit self, days: [Day], kind: Kind, effort: Effort) -> Bool {
  id = @run_ids.size.zero_pad(6)
  for hour in 8..28 {
    times = days.map(day => Moment.epoch() + 24h * day + 1h * hour)
    last = times[times.size - 1]
    if overlaps_a_run(@state, "north", times[0], last + 1h) { continue }
    kw = load.Hundredths.units(effort.kw * 100)
    items = (times + [last + 1m * effort.minutes]).map(at => {
      Reading { at, day: calendar.day_of(at), kw }
    })

    (readings, logged) = (Readings { items }, evening_of(@today))
    if skips_a_day(days) {
      expect enter(edit @state, id, "north", kind, "", readings, logged) fails error.Error {
        code: "reading_gap",
        ..,
      }

      return false
    }

    enter(edit @state, id, "north", kind, "", readings, logged)
    @run_ids.push(id)
    return true
  }

  false
}

fn skips_a_day(days: [Day]) -> Bool { days[days.size - 1] - days[0] >= days.size }

// Returns whether the change is accepted.
fn Book.respace(edit self, spacing: Spacing) -> Bool {
  by = evening_of(@today)
  change_spacing(edit @state, "often", spacing, "New policy", by) catch error.Error { .. } {
    return false
  }

  true
}

fn spacing_of(min_days: FewDays, more_days: FewDays) -> Spacing {
  Spacing { min_days, max_days: max(min_days + more_days, 1) }
}

// Tries to void a run today, and returns the code that it's refused with.
fn Book.refusal_to_void(edit self, id: Str) -> Text? {
  var draft = copy @state
  withdrawal = Withdrawal { reason: "a mistake", signature: evening_of(@today) }
  void(edit draft, id, withdrawal) catch error.Error { status: 409, code, .. } { return code }
  @state = draft
  none
}

fn Book.latest(self) -> Text? {
  @run_ids.last_where(run_id => @state.run(run_id).voided is none)
}

// Returns whether the dispute is accepted.
fn Book.dispute(edit self, runs_back: Int) -> Bool {
  id = @run_ids.get(@run_ids.size - 1 - runs_back) else return false
  withdrawal = Withdrawal { reason: "a mistake", signature: evening_of(@today) }
  dispute(edit @state, id, withdrawal) catch error.Error { status: 409, .. } { return false }
  true
}

fn Book.history(self) -> History { history.of_requirement(@state, "often", @today) }

// This is long enough to cover several periods.
type Span = Int where 0 <= it <= 14

// A run that's read only at its `ends` is what a mistyped date looks like.
type Length = one_day | ends(Span) | daily(Span)

// The days on which a run has readings.
fn Length.days_up_to(self, last: Day) -> List<Day> {
  match self {
    :one_day => [last]
    :ends(span) => [last - span - 1, last]
    :daily(span) => List.filled_by(span + 1, i => last - span + i)
  }
}

// What can happen to a book. `dispute` counts back from the latest run.
type Event =
  | wait(Span)
  | log(days_ago: Span, effort: Effort, length: Length)
  | void_latest
  | respace(min_days: FewDays, more_days: FewDays)
  | dispute(runs_back: FewDays)

// A dispute moves nothing, so the tests that aren't about disputes spend no draws on them.
type MovingEvent = Event where it is not :dispute(_)

// Returns whether it happened, and wasn't refused.
fn Book.apply(edit self, event: Event) -> Bool {
  match event {
    :wait(span) => {
      @today += span
      true
    }
    :log(days_ago, effort, length) => @log(length.days_up_to(@today - days_ago), :test, effort)
    :void_latest => @latest() is some(id) and @refusal_to_void(id) is none
    :respace(min_days, more_days) => @respace(spacing_of(min_days, more_days))
    :dispute(runs_back) => @dispute(runs_back)
  }
}

// A worker with a wall calendar, who looks at it each morning. It calls none of the real code.
type Wall {
  today: Int = first_day,
  spacing: (Int, Int) = (2, 4),
  last_good_day: Int = first_day,
  window: (Int, Int) = (first_day + 2, first_day + 4),
  past: List<(Int, Int, Outcome)> = [],
  weak_days: List<Int> = [],
  heavier_window: (Int, Int)? = none,
  heavier_past: List<(Int, Int, Outcome)> = [],
}

fn Wall.next_morning(edit self) {
  @today += 1
  if @today > @window.1 {
    @past.push((@window.0, @window.1, :missed))
    @window = (@today, @today + @spacing.1 - 1)
  }

  if @heavier_window is some((opens, due)) and @today > due {
    @heavier_past.push((opens, due, :missed))
    @heavier_window = (@today, @today + 2)
  }
}

fn Wall.run(edit self, kind: Kind, effort: Effort) {
  was_owed = @heavier_window is not none
  if @heavier_window is some((opens, due)) and effort is :heavy {
    @heavier_past.push((opens, due, :met))
    @heavier_window = none
  }

  if @today < @window.0 { return }
  if effort is :enough | :heavy {
    @past.push((@window.0, @window.1, :met))
    @window = (@today + @spacing.0, @today + @spacing.1)
    @last_good_day = @today
    @weak_days = []
  } else if effort is :light and kind is :test and not was_owed {
    if @weak_days.any(day => day == @today or day + @spacing.0 > @today) { return }
    @weak_days.push(@today)
    if @weak_days.size == 2 {
      @heavier_window = (@today, @today + 3)
      @weak_days = []
    }
  }
}

// Returns whether the change is accepted.
fn Wall.respace(edit self, min_days: Int, max_days: Int) -> Bool {
  is_overdue = @last_good_day + @spacing.1 < @today
  if is_overdue or (min_days, max_days) == @spacing or @last_good_day + max_days < @today {
    return false
  }

  @spacing = (min_days, max_days)
  @window = (@last_good_day + min_days, @last_good_day + max_days)
  true
}

fn as_days(periods: [Period]) -> List<(Int, Int, Outcome)> {
  periods.map(
    period => (Int(period.opens.day_number()), Int(period.due.day_number()), period.outcome)
  )
}

fn with_pending(past: [(Int, Int, Outcome)], window: (Int, Int)?) -> List<(Int, Int, Outcome)> {
  var periods = copy past
  if window is some((opens, due)) { periods.push((opens, due, :pending)) }
  periods
}

type WallEvent = Event where it is :wait(0..=6) | :log(_, _, _) | :respace(_, _)

// The wall's worker logs each run on the one day that it's done, as the kind that it's paired with.
fn expect_agrees_with_wall(events: [(WallEvent, Kind)]) {
  var book = Book(), wall = Wall {}
  for (event, kind) in events {
    match event {
      :wait(span) => {
        book.today += span
        for _ in 0..span { wall.next_morning() }
      }
      :log(_, effort, _) => if book.log([book.today], kind, effort) { wall.run(kind, effort) }
      :respace(min_days, more_days) => {
        spacing = spacing_of(min_days, more_days)
        expect book.respace(spacing) == wall.respace(spacing.min_days, spacing.max_days)
      }
      :void_latest | :dispute(_) => panic("a wall calendar has no such event")
    }

    shown = book.history()
    expect as_days(shown.periods) == with_pending(wall.past, wall.window)
    expect as_days(shown.heavier_periods) == with_pending(wall.heavier_past, wall.heavier_window)
  }
}

test "the history agrees with a wall calendar" (runs: List<(FewDays, Kind, Effort)>) {
  var events = List<(WallEvent, Kind)>()
  for (days, kind, effort) in runs {
    events.append([(:wait(days), kind), (:log(0, effort, :one_day), kind)])
  }

  expect_agrees_with_wall(events)
}

test "the history agrees with a wall calendar, however the spacing changes" (
  events: List<(WallEvent, Kind)>,
) {
  expect_agrees_with_wall(events)
}

// One effort at noon or 1 p.m., with no load just after it.
fn burst(day: Day, effort: Effort) -> List<Reading> {
  began = Moment.epoch() + 24h * day + 19h
  [(0, effort.kw), (effort.minutes, effort.kw), (effort.minutes + 1, 0)].map(((minute, kw)) => {
    Reading { at: began + 1m * minute, day, kw: load.Hundredths.units(kw * 100) }
  })
}

test "an outage whose load comes and goes meets the periods that its parts would have" (
  first: Effort,
  steps: List<(FewDays, Effort)>,
) {
  var book = Book(), wall = Wall {}, items = List<Reading>()
  for (days, effort) in [(0, first)] + steps {
    for idle_day in 1..=days { items.append(burst(book.today + idle_day, :idle)) }
    book.today += days + 1
    for _ in 0..=days { wall.next_morning() }
    items.append(burst(book.today, effort))
    wall.run(:outage, effort)
  }

  enter(edit book.state, "storm", "north", :outage, "", Readings { items }, evening_of(book.today))
  expected = with_pending(wall.past, wall.window).map(((opens, due, outcome)) => {
    (opens, due, if outcome is :met and due < wall.today { Outcome.logged_late } else { outcome })
  })

  expect as_days(book.history().periods) == expected
}

// The time from one reading to the next.
table Gap   | time: Duration {
  short     | 5m
  full_day  | 24h
  just_over | 24h + 1ms
  week      | 24h * 7
}

test "a run is refused just when two neighboring readings are over 24 hours apart" (
  kind: Kind,
  first: (Gap, Effort),
  steps: List<(Gap, Effort)>,
) {
  var at = evening_of(first_day).at
  var items: List<Reading> = [Reading { at, day: first_day, kw: 50 }]
  for (gap, effort) in [first] + steps {
    at += gap.time
    kw = load.Hundredths.units(effort.kw * 100)
    items.push(Reading { at, day: calendar.day_of(at), kw })
  }

  var book = Book()
  (readings, logged) = (Readings { items }, evening_of(calendar.day_of(at) + 1))
  if ([first] + steps).any(step => step.0 is :just_over | :week) {
    expect enter(edit book.state, "run", "north", kind, "", readings, logged) fails error.Error {
      status: 400,
      code: "reading_gap",
      ..,
    }
  } else {
    enter(edit book.state, "run", "north", kind, "", readings, logged)
  }
}

test "a run is refused just when a reading is over twice the rating, and the first is named" (
  kind: Kind,
  rated_kw: load.Rating,
  loads: List<load.Kilowatts>,
) {
  var book = Book()
  book.state.equipment.put("north", Equipment { name: "North", rated_kw })
  began = evening_of(first_day).at
  items = List.filled_by(loads.size + 2, i => {
    at = began + 1m * i
    Reading { at, day: calendar.day_of(at), kw: loads.get(i) else 0 }
  })

  var refusal: Text? = none
  logged = evening_of(items[items.size - 1].day + 1)
  enter(
    edit book.state,
    "run",
    "north",
    kind,
    "",
    Readings { items },
    logged,
  ) catch error.Error(e) {
    expect e.status == 400 and e.code == "load_too_high"
    refusal = "{e}"
  }

  if items.first_where(it => it.kw.units > 2 * rated_kw.units) is some(first) {
    expect refusal is some(message) and message.contains("{first.at}")
  } else {
    expect refusal is none
  }
}

fn misses(periods: [Period]) -> List<Period> { periods.filter(period => period.outcome is :missed) }

// Counts the periods that were met by a run that was logged after they were due.
fn count_made_up(periods: [Period]) -> Int {
  periods.count(period => {
    period.evidence is some(it) and calendar.day_of(it.logged.at) > period.due.day_number()
  })
}

// Checks one list of periods before and after a run, whose readings were on these days.
fn expect_misses_kept(was: [Period], now: [Period], days: [Day]) {
  gone = misses(was).filter(period => not now.has(period))
  if gone.is_empty() { return }

  // The first to go had a reading in it. It says that it was logged late, unless the load was held
  // until the day that it was logged.
  (opens, due) = (gone[0].opens.day_number(), gone[0].due.day_number())
  expect days.any(day => opens <= day <= due)
  expect now.any(period => {
    evidence = period.evidence else return false
    is_prompt = calendar.day_of(evidence.held_to) == calendar.day_of(evidence.logged.at)
    period.due == gone[0].due and period.outcome == if is_prompt { :met } else { :logged_late }
  })

  expect count_made_up(now) == count_made_up(was) + 1

  // No miss goes once a later period has been met. Due days can't say which are later, since a
  // shorter spacing may be due before the period that was last met.
  position = was.find(gone[0]) else panic("it was one of those")
  expect was[position..].all(period => period.evidence is none)
  expect was.filter_map(period => period.evidence).all(it => calendar.day_of(it.held_from) <= due)
}

fn expect_events_keep_misses(events: [Event]) {
  var book = Book()
  for event in events {
    before = book.history()
    timing = book.latest().map(id => book.state.run(id).timing_of_void(book.today))
    _ = book.apply(event)

    // What a void on the run's own day leaves is tested below, against a book without the run.
    if event is :void_latest and timing is some(:same_day) { continue }

    var days = List<Day>()
    if event is :log(days_ago, _, length) { days = length.days_up_to(book.today - days_ago) }
    after = book.history()
    if not days.is_empty() and skips_a_day(days) { expect after == before }
    expect_misses_kept(before.periods, after.periods, days)
    expect_misses_kept(before.heavier_periods, after.heavier_periods, days)

    // The regular misses after a run's own are replaced, and not dropped. It only meets more than
    // one period by running over their deadlines, with a reading on each day.
    lost = misses(before.periods).size - misses(after.periods).size
    run_over = if days.is_empty() {
      0
    } else {
      before.periods.count(period => days[..days.size - 1].has(period.due.day_number()))
    }

    expect lost <= count_made_up(after.periods) - count_made_up(before.periods) + run_over
      or lost <= 0
  }
}

test "a run takes only its own miss off the record, and no wait, spacing or later void takes any" (
  events: List<MovingEvent>,
) {
  expect_events_keep_misses(events)
}

test "voiding doesn't bring back periods of the old length, for a late run to replace" {
  expect_events_keep_misses([
    :wait(12),
    :log(0, :enough, :one_day),
    :respace(0, 5),
    :void_latest,
    :wait(13),
    :log(5, :brief, :daily(1)),
  ])
}

test "a late run takes off its own miss, though the period before it was due later" {
  expect_events_keep_misses([
    :respace(0, 6),
    :wait(3),
    :wait(14),
    :log(4, :heavy, :one_day),
    :respace(2, 2),
    :wait(1),
    :log(1, :heavy, :one_day),
  ])
}

// Expects an inspector and the worker to be shown the same, and later runs to be judged alike.
fn Book.expect_same_record(self, other: Book) {
  shown = @history()
  expect shown == History { ..other.history(), voided_run_ids: shown.voided_run_ids }
  expect windows.owed_tests(@state, @today) == windows.owed_tests(other.state, other.today)
  expect @state.requirements.get("often") == other.state.requirements.get("often")
}

test "voiding a run on the day that it was logged leaves all as if it had never been logged" (
  events: List<MovingEvent>,
) {
  // For each of today's runs that may still be voided, a book that never had it.
  var book = Book(), without = List<Book>()
  for event in events {
    before = copy book
    happened = book.apply(event)
    match event {
      :wait(span) => if span > 0 { without.clear() }
      :log(_, _, _) => if happened { without.push(before) }
      :respace(_, _) => if happened {
        counted = book.state.last_to_count("often")
        without.retain(other => other.state.last_to_count("often") == counted)
        for edit other in without { expect other.apply(event) }
      }
      :void_latest => if without.pop() is some(other) {
        expect happened
        book.expect_same_record(other)
      }
      :dispute(_) => panic("this test draws no disputes")
    }
  }
}

test "a run that an older version saved keeps its misses, even if it's voided on its own day" {
  days_ago = each(0, 7)
  var book = Book()
  book.today += 9
  expect book.log([book.today - days_ago], :test, :enough)
  _ = book.state.findings.update(("often", book.run_ids[0]), row => { row.settled_before = none })

  missed = misses(book.history().periods)
  expect book.refusal_to_void(book.run_ids[0]) == if days_ago == 0 { none } else { "erases_miss" }
  expect book.log([first_day + 3], :test, :enough)
  expect not missed.is_empty() and misses(book.history().periods) == missed
}

// Changes an overdue test's spacing today, and saves its misses with the change.
fn Book.respace_as_older_version(edit self, spacing: Spacing) {
  wait = @state.requirements.get("often")?.standing.regular else panic("it's never removed")
  expect wait.is_overdue(@today)
  change_spacing(edit @state, "often", spacing, "New policy", evening_of(wait.began))
  today = @today
  _ = @state.spacing_changes.update("often", changes => {
    edit change = changes[changes.size - 1]
    change.signature = evening_of(today)
    change.ended.settled = wait.missed_by(today)
  })
}

test "a change that an older version made to an overdue test keeps its window and its misses" {
  var book = Book()
  book.today += 5
  book.respace_as_older_version(spacing_of(2, 4))

  missed = (first_day + 2, first_day + 4, Outcome.missed)
  unmet = [missed, (first_day + 2, first_day + 6, Outcome.pending)]
  expect as_days(book.history().periods) == unmet

  // The miss is final, so a run from within it doesn't take it off, and nor does voiding that.
  expect book.log([first_day + 3], :test, :enough)
  expect as_days(book.history().periods)
    == [missed, (first_day + 2, first_day + 6, :met), (first_day + 5, first_day + 9, :pending)]

  _ = book.apply(:void_latest)
  expect as_days(book.history().periods) == unmet

  // The test isn't overdue by its new window, so its spacing may change again.
  expect book.respace(spacing_of(2, 5))
  expect as_days(book.history().periods) == [missed, (first_day + 2, first_day + 7, :pending)]
  expect book.history().missed == 1
}

test "the misses of an older version's changes stay in order, among the periods that were met" {
  var book = Book()
  book.today += 2
  expect book.log([book.today], :test, :enough)
  book.today += 5
  book.respace_as_older_version(Spacing { min_days: 2, max_days: 5 })
  book.today += 1
  book.respace_as_older_version(Spacing { min_days: 2, max_days: 6 })
  book.today += 1
  expect book.log([book.today], :test, :enough)

  shown = as_days(book.history().periods)
  expect shown.map(((opens, due, outcome)) => (opens - first_day, due - first_day, outcome)) == [
    (2, 4, :met),
    (4, 6, :missed),
    (4, 7, :missed),
    (4, 8, :missed),
    (9, 14, :met),
    (11, 15, :pending),
  ]
}

test "a change of spacing stops the voiding of just the runs up to the last that had counted" {
  var book = Book()
  for (days, effort) in [(2, Effort.light), (0, :enough), (2, :light), (0, :enough)] {
    book.today += days
    expect book.log([book.today], :test, effort)
  }

  [early, good, late, mistaken] = copy book.run_ids else panic("four runs were logged")
  expect book.refusal_to_void(mistaken) is none

  // Changing it back, at the same moment, doesn't help.
  expect book.respace(spacing_of(1, 5)) and book.respace(short_terms.spacing())
  expect book.refusal_to_void(mistaken) == "already_voided"
  expect book.refusal_to_void(early) == "spacing_changed"
  expect book.refusal_to_void(good) == "spacing_changed"
  expect book.refusal_to_void(late) is none
  expect book.refusal_to_void(good) == "spacing_changed"
}

test "voiding later runs first is advised just when that would work" (
  steps: List<(FewDays, Effort, Bool)>,
) {
  var book = Book()
  for (days, effort, is_voided) in steps {
    _ = book.log([book.today], :test, effort)
    if is_voided { _ = book.apply(:void_latest) }
    book.today += days
  }

  // `follower` takes the advice, by voiding each run in turn until one is refused.
  var follower = copy book, is_stuck = false
  standing_ids = book.run_ids.filter(id => book.state.run(id).voided is none)
  for later_count, id in standing_ids.reversed() {
    is_stuck = is_stuck or follower.refusal_to_void(id) is not none
    var asker = copy book
    expect asker.refusal_to_void(id)
      == if is_stuck { "erases_miss" } else if later_count > 0 { "not_latest" } else { none }
  }
}

// The periods as they should be shown once these runs are disputed.
fn marked(periods: [Period], run_ids: [Text]) -> List<Period> {
  periods.map(period => {
    is_disputed = period.evidence is some(evidence) and run_ids.has(evidence.run_id)
    Period { ..period, outcome: if is_disputed { :disputed } else { period.outcome } }
  })
}

test "disputes add their marks, and change nothing else then or later" (events: List<Event>) {
  // `plain` has the same runs, and nobody disputes them.
  var book = Book(), plain = Book()
  for event in events {
    happened = book.apply(event)
    if event is not :dispute(_) { expect plain.apply(event) == happened }

    (shown, unmarked) = (book.history(), plain.history())
    expect shown == History {
      ..unmarked,
      periods: marked(unmarked.periods, shown.disputed_run_ids),
      heavier_periods: marked(unmarked.heavier_periods, shown.disputed_run_ids),
      logged_late: shown.logged_late,
      disputed: shown.disputed,
      disputed_run_ids: shown.disputed_run_ids,
    }

    // The regular window is the one that follows the last period with evidence.
    last_met = shown.periods.last_where(period => period.evidence is not none)
    follows_dispute = last_met?.outcome is some(:disputed)
    expect windows.owed_tests(book.state, book.today)
      == windows.owed_tests(plain.state, plain.today).map(entry => {
        windows.NextWindow { ..entry, disputed: entry.test is :regular and follows_dispute }
      })
  }
}

test "every outcome that should worry an inspector has a total, of both tests' periods" (
  events: List<Event>,
) {
  var book = Book()
  for event in events {
    _ = book.apply(event)
    shown = book.history()
    sent = json.parse(json.encode(shown))
    for outcome in Outcome.all {
      if outcome is :met | :pending | :retired { continue }
      expect sent.at(outcome.name).int()
        == (shown.periods + shown.heavier_periods).count(period => period.outcome == outcome)
    }
  }
}

// The routes for what each piece of equipment is required to do.
import error
import json { Json }
import time
import server/http { Created, Reply, Request, Response }
import server/verbs { Verbs }
import ./calendar { Day }
import ./cycle { Interval, Wait }
import ./logbook
import ./roles { Administrator, Reader }
import ./signatures { SignatureView, Why, WithdrawalView, signature_view, withdrawal_view }
import ./standing { Standing }
import ./state { database, Name, Reason, Requirement, Signature, SpacingChange, State, Withdrawal }
import ./terms { Spacing, Terms }

pub fn add_routes(edit router: http.Router<Text>) {
  router.read("GET /equipment/:id/requirements", list)
  router.write("POST /equipment/:id/requirements", add)
  router.write("POST /requirements/:id/spacing", change_spacing)
  router.write("POST /requirements/:id/retire", retire)
}

pub data SpacingChangeView is Json {
  old_min_days: Wait,
  old_max_days: Interval,
  min_days: Wait,
  max_days: Interval,
  reason: Text,
  by: Text,
  at: Moment,
}

fn change_view(change: SpacingChange) -> SpacingChangeView {
  SpacingChangeView {
    old_min_days: change.from.min_days,
    old_max_days: change.from.max_days,
    min_days: change.to.min_days,
    max_days: change.to.max_days,
    reason: change.reason,
    by: change.signature.name,
    at: change.signature.at,
  }
}

pub data RequirementView is Json {
  id: Text,
  equipment_id: Text,
  name: Text,
  terms: Terms,
  last_done_on: time.Date?,
  added: SignatureView,
  spacing_changes: List<SpacingChangeView>,
  retired: WithdrawalView?,
}

pub fn view(state: State, id: Str, requirement: Requirement) -> RequirementView {
  RequirementView {
    id,
    equipment_id: requirement.equipment,
    name: requirement.name,
    terms: requirement.terms,
    last_done_on: requirement.last_done.map(day => calendar.date_of(day)),
    added: signature_view(requirement.added),
    spacing_changes: state.changes_of(id).map(change_view),
    retired: requirement.retired.map(withdrawal_view),
  }
}

data RequirementList is Json { requirements: List<RequirementView> }

fn list(_: Reader, request: Request, id: Str) -> RequirementList {
  database.read(request, state => {
    _ = error.found(state.equipment.get(id))
    rows = state.requirements.all_with_key(it => it.equipment, id)
    RequirementList { requirements: rows.map(row => view(state, row.key(), row.value())) }
  })
}

// `last_done_on` is the date of the last test from before this service kept the record.
data NewRequirement is Json { name: Name, terms: Terms, last_done_on: time.Date? }

fn add(caller: Administrator, request: Request, id: Str, new: NewRequirement) -> Response {
  database.write(request, caller, (state, tx) => {
    _ = error.found(state.equipment.get(id))
    today = calendar.day_of(tx.now)
    last_done: Day? = new.last_done_on.map(date => date.day_number())
    if last_done is some(day) {
      error.check(0 <= today - day <= cycle.max_days, "last_done_on must be in the last ten years")
    }

    requirement = Requirement {
      equipment: id,
      name: new.name,
      terms: new.terms,
      last_done,
      added: Signature.of(tx),
      standing: Standing.first(new.terms, last_done, today),
    }

    requirement_id = tx.new_id()
    state.requirements.insert(requirement_id, requirement)
    Created(view(state, requirement_id, requirement)).respond()
  })
}

data NewSpacing is Json { min_days: Wait, max_days: Interval, reason: Reason }
  where min_days <= max_days, "min_days can't be more than max_days"

fn change_spacing(caller: Administrator, request: Request, id: Str, new: NewSpacing) -> Response {
  database.write(request, caller, (state, tx) => {
    spacing = Spacing { min_days: new.min_days, max_days: new.max_days }
    logbook.change_spacing(edit state, id, spacing, new.reason, Signature.of(tx))
    requirement = state.requirements.get(id) else panic("a requirement is never removed")
    http.json_of(200, view(state, id, requirement))
  })
}

// The other terms can't be edited. To change them, retire the requirement and add another.
fn retire(caller: Administrator, request: Request, id: Str, why: Why) -> Response {
  database.write(request, caller, (state, tx) => {
    var requirement = error.found(state.requirements.get(id))
    if requirement.retired is not none { fail error.conflict(code: "already_retired") }
    requirement.retired = Withdrawal { reason: why.reason, signature: Signature.of(tx) }
    state.requirements.put(id, requirement)
    http.json_of(200, view(state, id, requirement))
  })
}

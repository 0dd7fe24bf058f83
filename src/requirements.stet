// The routes for what each piece of equipment is required to do.
import error
import json { Json }
import time
import server/http { Created, Reply, Request, Response }
import server/verbs { Verbs }
import ./calendar { Day }
import ./cycle
import ./judging { Terms }
import ./roles { Administrator, Reader }
import ./state { database, Name, Reason, Requirement, Signature, Withdrawal }

pub fn add_routes(edit router: http.Router<Text>) {
  router.read("GET /equipment/:id/requirements", list)
  router.write("POST /equipment/:id/requirements", add)
  router.write("POST /requirements/:id/retire", retire)
}

pub data SignatureView is Json { by: Text, at: Moment }

pub fn signature_view(signature: Signature) -> SignatureView {
  SignatureView { by: signature.name, at: signature.at }
}

pub data WithdrawalView is Json { reason: Text, by: Text, at: Moment }

pub fn withdrawal_view(withdrawal: Withdrawal) -> WithdrawalView {
  Withdrawal { reason, signature } = withdrawal
  WithdrawalView { reason, by: signature.name, at: signature.at }
}

pub data RequirementView is Json {
  id: Text,
  equipment_id: Text,
  name: Text,
  terms: Terms,
  last_done_on: time.Date?,
  added: SignatureView,
  retired: WithdrawalView?,
}

pub fn view(id: Str, requirement: Requirement) -> RequirementView {
  RequirementView {
    id,
    equipment_id: requirement.equipment,
    name: requirement.name,
    terms: requirement.terms,
    last_done_on: requirement.last_done.map(day => calendar.date_of(day)),
    added: signature_view(requirement.added),
    retired: requirement.retired.map(withdrawal_view),
  }
}

data RequirementList is Json { requirements: List<RequirementView> }

fn list(_: Reader, request: Request, id: Str) -> RequirementList {
  database.read(request, state => {
    _ = error.found(state.equipment.get(id))
    rows = state.requirements.all_with_key(it => it.equipment, id)
    RequirementList { requirements: rows.map(row => view(row.key(), row.value())) }
  })
}

// `last_done_on` is the date of the last test from before this service kept the record.
data NewRequirement is Json { name: Name, terms: Terms, last_done_on: time.Date? }

fn add(caller: Administrator, request: Request, id: Str, new: NewRequirement) -> Response {
  database.write(request, caller, (state, tx) => {
    _ = error.found(state.equipment.get(id))
    today = calendar.day_of(tx.now)
    last_done: Day? = new.last_done_on.map(date => date.day_number())
    if last_done is some(day) {
      error.check(0 <= today - day <= cycle.max_days, "last_done_on must be in the last ten years")
    }

    requirement = Requirement {
      equipment: id,
      name: new.name,
      terms: new.terms,
      last_done,
      added: Signature.of(tx),
      standing: judging.first_standing(new.terms, last_done, today),
    }

    requirement_id = tx.new_id()
    state.requirements.insert(requirement_id, requirement)
    Created(view(requirement_id, requirement)).respond()
  })
}

pub data Why is Json { reason: Reason }

// Terms can't be edited. To change them, retire the requirement and add another.
fn retire(caller: Administrator, request: Request, id: Str, why: Why) -> Response {
  database.write(request, caller, (state, tx) => {
    var requirement = error.found(state.requirements.get(id))
    if requirement.retired is not none { fail error.conflict(code: "already_retired") }
    requirement.retired = Withdrawal { reason: why.reason, signature: Signature.of(tx) }
    state.requirements.put(id, requirement)
    http.json_of(200, view(id, requirement))
  })
}

// The stored data, and the rules that every change to it follows.
import server/saved_state { Tx }
import server/store
import ./calendar { Day }
import ./judging { Standing, Terms }
import ./load { Rating }
import ./roles { Role }

pub const max_equipment = 200
pub const max_requirements_each = 100

pub type Name = Text where not it.is_blank() and it.size <= 200, "must have 1 to 200 bytes"

pub data Equipment { name: Name, rated_kw: Rating }

// Who did something, and when. It has their name, since the record outlasts their account.
pub data Signature { member: Text, name: Text, at: Moment }

pub fn Signature.of(tx: Tx) -> Signature {
  member = tx.members.get(tx.user_id) else panic("a change's caller is a member")
  Signature { member: member.id, name: member.name, at: tx.now }
}

pub data Requirement {
  equipment: Text,
  name: Name,
  terms: Terms,
  last_done: Day?,
  added: Signature,
  standing: Standing,
}

pub data RequirementIndexes { equipment: store.Index<Text> }

pub RequirementIndexes is store.Indexes<Text, Requirement> {
  fn add_keys(edit self, _id: Text, requirement: Requirement) {
    @equipment.add(requirement.equipment)
  }
}

pub type State {
  pub equipment: store.Table<Text, Equipment> = store.Table(),
  pub requirements: store.Table<Text, Requirement, store.InMemory, RequirementIndexes> =
    store.Table(),
}

pub State is store.Tables

pub fn State.equipment_of(self, requirement: Requirement) -> Equipment {
  @equipment.get(requirement.equipment) else panic("equipment is never removed")
}

pub const database = saved_state.Database<State>.new()

pub State is saved_state.Stored {
  keeps_members = true

  // This runs after every change, whichever route made it. If a rule is broken, nothing is saved.
  fn rules(before: State, after: State, edit tx: Tx) {
    // A new table won't compile until it's listed here.
    State { equipment, requirements } = after
    is_administrator = tx.role >= Role.administrator.rank

    equipment_is_fixed = equipment.all_old_rows(before.equipment, _ => false)
    tx.guard_rule("equipment is never changed or removed", equipment_is_fixed)

    // Easier terms would otherwise change what the past periods had to show.
    terms_are_fixed = requirements.all_changes(before.requirements, (_, earlier, later) => {
      was = earlier else return true
      later is some(now) and now == Requirement { ..was, standing: now.standing }
    })

    tx.guard_rule("a requirement's terms are never changed or removed", terms_are_fixed)

    set_up_by_administrator = is_administrator
      or (equipment.all_changes(before.equipment, (_, _, _) => false)
        and requirements.all_changes(before.requirements, (_, earlier, _) => earlier is not none))

    tx.guard_rule("only an administrator sets up tests", set_up_by_administrator)

    tx.guard_rule(
      "the equipment is within its quota",
      equipment.size() <= max_equipment,
      message: "There is too much equipment.",
    )

    tx.guard_rule(
      "the requirements are within their quota",
      requirements.all_new_values(
        before.requirements,
        row => row.equipment,
        id => {
          requirements.count_by(it => it.equipment, id) <= max_requirements_each
        },
      ),
      message: "This equipment has too many requirements.",
    )
  }
}

// The stored data, and the rules that every change to it follows.
import server/saved_state { Tx }
import server/store
import ./load { Rating }
import ./roles { Role }

pub const max_equipment = 200

pub type Name = Text where not it.is_blank() and it.size <= 200, "must have 1 to 200 bytes"

pub data Equipment { name: Name, rated_kw: Rating }

pub type State { pub equipment: store.Table<Text, Equipment> = store.Table() }
pub State is store.Tables

pub const database = saved_state.Database<State>.new()

pub State is saved_state.Stored {
  keeps_members = true

  // This runs after every change, whichever route made it. If a rule is broken, nothing is saved.
  fn rules(before: State, after: State, edit tx: Tx) {
    // A new table won't compile until it's listed here.
    State { equipment } = after
    is_administrator = tx.role >= Role.administrator.rank

    equipment_is_fixed = equipment.all_old_rows(before.equipment, _ => false)
    tx.guard_rule("equipment is never changed or removed", equipment_is_fixed)

    set_up_by_administrator = equipment.all_changes(before.equipment, (_, _, _) => is_administrator)
    tx.guard_rule("only an administrator sets up tests", set_up_by_administrator)

    tx.guard_rule(
      "the equipment is within its quota",
      equipment.size() <= max_equipment,
      message: "There is too much equipment.",
    )
  }
}

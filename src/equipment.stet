// The routes for the generators and other equipment under test.
import json { Json }
import server/http { Created, Reply, Request, Response }
import server/verbs { Verbs }
import ./load { Rating }
import ./roles { Administrator, Reader }
import ./state { database, Equipment, Name }

pub fn add_routes(edit router: http.Router<Text>) {
  router.read("GET /equipment", list)
  router.write("POST /equipment", add)
}

data NewEquipment is Json { name: Name, rated_kw: Rating }
data EquipmentView is Json { id: Text, name: Text, rated_kw: Rating }
data EquipmentList is Json { equipment: List<EquipmentView> }

fn view(id: Str, equipment: Equipment) -> EquipmentView {
  EquipmentView { id, name: equipment.name, rated_kw: equipment.rated_kw }
}

fn list(_: Reader, request: Request) -> EquipmentList {
  database.read(request, state => {
    EquipmentList { equipment: state.equipment.all().map(row => view(row.key(), row.value())) }
  })
}

fn add(caller: Administrator, request: Request, new: NewEquipment) -> Response {
  database.write(request, caller, (state, tx) => {
    id = tx.new_id()
    equipment = Equipment { name: new.name, rated_kw: new.rated_kw }
    state.equipment.insert(id, equipment)
    Created(view(id, equipment)).respond()
  })
}

// The catalog of fonts.
import json { Json }
import server/http { Created, Reply, Request, Response, Staff }
import server/verbs { Verbs }
import ./spacing { UnitsPerEm }
import ./state { database, Font, Name }

pub fn add_routes(edit router: http.Router<Text>) { router.write("POST /fonts", create) }

data NewFont is Json { name: Name, units_per_em: UnitsPerEm }
data FontView is Json { id: Text, name: Text, units_per_em: Int }

fn create(caller: Staff<Text>, request: Request, new: NewFont) -> Response {
  database.write(request, caller, (state, tx) => {
    id = tx.new_id()
    state.fonts.insert(id, Font { name: new.name, units_per_em: new.units_per_em })
    Created(FontView { id, name: new.name, units_per_em: new.units_per_em }).respond()
  })
}

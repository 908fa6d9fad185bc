// The catalog of fonts, which anyone may read.
import json { Json }
import server/http { Anyone, Created, Reply, Request, Response, Staff }
import server/verbs { Verbs }
import ./paging { ListPage, Wanted }
import ./spacing { UnitsPerEm }
import ./state { database, Font, Name, State }

pub fn add_routes(edit router: http.Router<Text>) {
  router.write("POST /fonts", create)
  router.read("GET /fonts", list)
  router.read("GET /fonts/:font", show)
}

data FontView is Json { id: Text, name: Text, units_per_em: Int, latest_revision: Int }

fn view_of(state: State, id: Str, font: Font) -> FontView {
  FontView {
    id,
    name: font.name,
    units_per_em: font.units_per_em,
    latest_revision: state.latest_number(id),
  }
}

data NewFont is Json { name: Name, units_per_em: UnitsPerEm }

fn create(caller: Staff<Text>, request: Request, new: NewFont) -> Response {
  font = Font { name: new.name, units_per_em: new.units_per_em }
  database.write(request, caller, (state, tx) => {
    id = tx.new_id()
    state.fonts.insert(id, font)
    Created(view_of(state, id, font)).respond()
  })
}

fn list(_: Anyone, request: Request, wanted: Wanted) -> ListPage<FontView> {
  database.read(request, state => {
    page = state.fonts.all().page(wanted.from, wanted.limit, (id, font) => view_of(state, id, font))
    ListPage { items: page.items, next: page.next }
  })
}

fn show(_: Anyone, request: Request, font: Str) -> FontView {
  database.read(request, state => view_of(state, font, state.font(font)))
}

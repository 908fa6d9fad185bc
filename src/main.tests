// The tests that try every route. Those about one subject are in src/scenes, which has a file for
// each. All of them run the real server on a simulated network, disk and clock.
import server/access_test { Customer }
import server/request_search
import server/scenarios
import ./scenes/bodies { named_json }
import ./scenes/steps { add_document, released_fonts, server_settings, set_up_customer }

pub fn with_server(scene: fn()) { scenarios.run(main, settings: server_settings, scene) }

// A customer who has a document too. `two_worlds` tries each pair of a scene's words on each route,
// and can't finish a scene this large, so in src/scenes/privacy.tests documents get a small one.
fn set_up_with_document(name: Str) -> Customer {
  customer = set_up_customer(name)
  (owner, fonts) = (customer.people[0], released_fonts())
  document = add_document(owner, fonts, body: "oo oo {name}")
  _ = owner.put(document, named_json("{name} yearly", fonts.layout_json(body: "oo oo {name}")))
  _ = owner.put("{document}/revisions", fonts.adoption_json(`{"TEXT":1,"BOLD":2}`))
  _ = owner.get("{document}/comparison?to={fonts.text}:2")
  _ = owner.get("/fonts/{fonts.text}/revisions/2/impact")
  customer
}

test "each route keeps customers apart" with scenarios {
  set_time_limit(5m)
  published: List<access_test.Exception> = [
    :shared("GET /fonts"),
    :shared("GET /fonts/:font"),
    :shared("GET /fonts/:font/revisions"),
    :shared("GET /fonts/:font/revisions/:number"),
    :shared("GET /fonts/:font/revisions/:number/notes"),
    :shared_input("GET /fonts/:font/revisions/:number/impact", "font"),
    :shared_input("POST /samples", "font"),
    :shared_input("POST /documents", ""),  // The keys of `fonts` have no field name.
  ]

  access_test.run(with_server, set_up_with_document, published)
}

test "no sequence of requests breaks a rule" (seed: request_search.Seed) with scenarios {
  set_time_limit(5m)
  request_search.run(with_server, seed, set_up_with_document)
}

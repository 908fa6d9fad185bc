// What a revision would do to everything that a customer has saved in its font.
import json { Json }
import server/http { Request, SignedIn }
import server/verbs { Verbs }
import ./access
import ./layouts { Both, Comparison, Verdict }
import ./paging { Page, Wanted }
import ./state { Sample, State }
import ./turns
import ./updates

pub fn add_routes(edit router: http.Router<Text>) {
  router.with(turns.route_options, group => {
    group.read("GET /fonts/:font/revisions/:number/impact", compare_all)
  })
}

data Impact is Json {
  id: Text,
  name: Text,
  revision: Int,
  verdict: Verdict,
  pages: Both<Int>,
  estimated: Bool,
}

fn impact_on(state: State, id: Str, sample: Sample, number: Int) -> Impact {
  claim if succeeds {
    comparison = updates.compare(state, sample, number)
    missing = comparison.missing_characters
    result.verdict == comparison.verdict
      and result.pages == comparison.pages
      and result.estimated == (missing.before.size + missing.after.size > 0)
  }

  // Unless the customer is told otherwise, both revisions had a width for all of their text.
  claim if succeeds and not result.estimated {
    state.revisions.row((sample.font, sample.revision)) is some(adopted)
      and state.revisions.row((sample.font, number)) is some(offered)
      and sample.layout.is_covered_by(adopted.spacing)
      and sample.layout.is_covered_by(offered.spacing)
  }

  Comparison { verdict, pages, missing_characters, .. } = updates.compare(state, sample, number)
  estimated = not (missing_characters.before.is_empty() and missing_characters.after.is_empty())
  Impact { id, name: sample.name, revision: sample.revision, verdict, pages, estimated }
}

// What a revision would do to each of the caller's samples in that font.
fn compare_all(
  caller: SignedIn<Text>,
  request: Request,
  font: Str,
  number: Int,
  wanted: Wanted,
) -> Page<Impact> {
  turns.read(request, :impact, state => {
    _ = state.revision(font, number)
    viewer = access.viewer_for(caller)
    rows = state.samples.all().under(viewer.customer())
    page = rows.page(wanted.from, wanted.limit, ((_, id), stored) => {
      sample = try access.read_sample(viewer, stored)
      if sample.font != font { return none }
      some(impact_on(state, id, sample, number))
    })

    Page { items: page.items, next: page.next }
  })
}

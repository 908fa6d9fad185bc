// Runs generated actions on the server and on a plain model of two customers' samples.
import json
import server/scenarios { TestClient, power_loss, start }
import ../examples { ledger_json, wider_o }
import ../main { with_server }
import ./bodies { layout_json, named_json, sample_json }
import ./steps { add_sample, field_of, log_in, release, released_font, sign_up }

type Owner = ann | bo
type RevisionNumber = Int where 1 <= it <= 4
type OWidth = Int where 499 <= it <= 501
type ParagraphCount = Int where 1 <= it <= 3

type Action =
  | release_with(OWidth)
  | save(Owner, RevisionNumber)
  | rewrite(Owner, ParagraphCount)
  | adopt(Owner, RevisionNumber)
  | restart

type Actions = List<Action> where it.size <= 12

// Each paragraph is "oo oo", which takes two lines once an o is over 500 units wide.
data ModelSample { path: Text, revision: Int = 1, paragraphs: Int = 1 }

fn ModelSample.pages(self, o_width: Int) -> Int {
  (@paragraphs * if o_width > 500 { 2 } else { 1 }).ceil_div(2)
}

fn ModelSample.verdict(self, from_width: Int, to_width: Int) -> Str {
  if from_width == to_width { return "unchanged" }
  if (from_width > 500) == (to_width > 500) { return "same_breaks" }
  if @pages(from_width) == @pages(to_width) { "lines_change" } else { "page_count_changes" }
}

// `o_widths` has one for each of the font's revisions.
fn expect_as_modeled(owner: TestClient, sample: ModelSample, font: Str, o_widths: [Int]) {
  expect owner.get(sample.path).int_at("revision") == sample.revision
  adopted = o_widths[sample.revision - 1]
  later = o_widths[sample.revision..]
  expect field_of(owner, sample.path, "update")
    == if later.is_empty() {
      "none"
    } else if later.all(width => width == adopted) {
      "layout_stays"
    } else {
      "compare_first"
    }

  for at, offered in o_widths {
    verdict = sample.verdict(adopted, offered)
    pages = json.object()
      .put("before", sample.pages(adopted))
      .put("after", sample.pages(offered))
      .finish()
    one = owner.get("{sample.path}/comparison?revision={at + 1}")
    expect one.text_at("verdict") == verdict and one.json_at("pages") == pages

    all = owner.get("/fonts/{font}/revisions/{at + 1}/impact")
    expect all.int_at("items.size") == 1
    expect all.text_at("items.0.verdict") == verdict and all.json_at("items.0.pages") == pages
  }
}

test "each customer's comparisons agree with a plain model" (actions: Actions) with scenarios {
  set_time_limit(2m)
  with_server(() => {
    (font, foundry) = (released_font(), log_in("foundry"))
    _ = release(foundry, font, wider_o(), base: 1)
    owners = [sign_up("ann"), sign_up("bo")]
    var o_widths: List<Int> = [500, 501]
    var samples = owners.map(owner => ModelSample { path: add_sample(owner, font, "oo oo") })
    for action in actions {
      match action {
        :release_with(width) => {
          label =
            release(foundry, font, ledger_json.replace(`"o":500`, "\"o\":{width}"), o_widths.size)
          expect label == if o_widths.last() == width { "layout_safe" } else { "may_move_text" }
          o_widths.push(width)
        }
        :save(who, number) => {
          body = sample_json("Next", font, layout_json("oo oo"), revision: number)
          reply = owners[Int(who)].post("/samples", body)
          expect reply.status() == if number <= o_widths.size { 201 } else { 404 }
          if number <= o_widths.size {
            expect owners[Int(who)].delete(samples[Int(who)].path).status() == 204
            samples[Int(who)] = ModelSample {
              path: "/samples/{reply.text_at("id")}",
              revision: number,
            }
          }
        }
        :rewrite(who, count) => {
          body = named_json("Edited", layout_json("oo oo\n".repeat(count)))
          expect owners[Int(who)].put(samples[Int(who)].path, body).status() == 200
          samples[Int(who)].paragraphs = count
        }
        :adopt(who, number) => {
          reply =
            owners[Int(who)].put("{samples[Int(who)].path}/revision", "\{\"revision\":{number}}")
          expect reply.status() == if number <= o_widths.size { 204 } else { 404 }
          if number <= o_widths.size { samples[Int(who)].revision = number }
        }
        :restart => {
          power_loss()
          start([])
        }
      }

      for at, owner in owners { expect_as_modeled(owner, samples[at], font, o_widths) }
    }
  })
}

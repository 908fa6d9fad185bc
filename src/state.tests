// These tests break each rule in `State.rules` on purpose. The routes never do, so nothing else
// would notice if a rule were weakened or removed.

import ./document_layouts { Block, Style }
import ./examples { ledger_with }

fn ledger() -> Font { Font { name: "Ledger", units_per_em: 1000 } }

fn draft(version: Int, summary: Summary) -> Draft {
  Draft { version, base: 1, summary, spacing: Frozen.of(ledger_with([])) }
}

fn revision(label: Label) -> Revision {
  Revision {
    spacing: Frozen.of(ledger_with([])),
    label,
    note_count: 0,
    summary: "",
    released_at: Moment.epoch(),
  }
}

const layout = Layout { text: "AV", size: 10, line_width: 100, lines_per_page: 40 }

fn sample_of(owner: Str) -> Private<Sample> {
  Private(owner, Sample { name: "Report", font: "ledger", revision: 1, layout })
}

fn add_samples(edit state: State, owner: Str, count: Int) {
  for number in 0..count { state.samples.insert((owner, "{number}"), sample_of(owner)) }
}

fn document_of(owner: Str) -> Private<Document> {
  style = Style { font: "ledger", size: 10, line_width: 100, leading: 12 }
  document = Document {
    name: "Report",
    fonts: Map.of_pairs([("ledger", 1)]),
    layout: DocumentLayout {
      page_height: 700,
      styles: Map.of_pairs([("body", style)]),
      blocks: [Block { style: "body", text: "AV" }],
    },
  }

  Private(owner, document)
}

fn add_documents(edit state: State, owner: Str, count: Int) {
  for number in 0..count {
    state.documents.insert((owner, "{number}"), document_of(owner))
  }
}

fn example_state() -> State {
  var state = State {}
  state.fonts.insert("ledger", ledger())
  state.revisions.insert(("ledger", 1), revision(:first))
  state.drafts.insert(("ledger", "d"), draft(1, "Tidy"))
  add_samples(edit state, "ann", 1)
  add_documents(edit state, "ann", 1)
  state.foundry_numbers.insert("fay", 1)
  state
}

// Returns whether the rules let this user make this edit to the example.
fn is_allowed(user_id: Str, role: Int, make_edit: fn(edit State)) -> Bool {
  before = example_state()
  var after = copy before, tx = saved_state.fake_tx(user_id, Moment.epoch(), role)
  make_edit(edit after)
  saved_state.run_rules(before, after, edit tx)
  tx.broken_rule is none
}

test "only staff add fonts" {
  expect is_allowed("dee", roles.designer, state => state.fonts.insert("new", ledger()))
  expect not is_allowed("ann", roles.customer, state => state.fonts.insert("new", ledger()))
}

test "a font never changes" {
  rescaled = Font { ..ledger(), units_per_em: 2048 }
  expect not is_allowed("fay", roles.foundry, state => state.fonts.put("ledger", rescaled))
  expect not is_allowed("fay", roles.foundry, state => state.fonts.remove("ledger"))
}

test "a foundry account takes the next number, and keeps it" {
  expect is_allowed("gus", roles.foundry, state => state.foundry_numbers.insert("gus", 2))
  expect not is_allowed("gus", roles.foundry, state => state.foundry_numbers.insert("gus", 1))
  expect not is_allowed("dee", roles.designer, state => state.foundry_numbers.insert("dee", 2))
  expect not is_allowed("fay", roles.foundry, state => state.foundry_numbers.insert("gus", 2))
  expect not is_allowed("fay", roles.foundry, state => state.foundry_numbers.put("fay", 2))
  expect not is_allowed("fay", roles.foundry, state => state.foundry_numbers.remove("fay"))
}

test "only staff edit drafts" {
  expect is_allowed("dee", roles.designer, state => state.drafts.remove(("ledger", "d")))
  expect not is_allowed("ann", roles.customer, state => state.drafts.remove(("ledger", "d")))
}

test "only staff edit specimens" {
  key = ("ledger", "s")
  specimen = Specimen { name: "Caps", layout }
  expect is_allowed("dee", roles.designer, state => state.specimens.insert(key, specimen))
  expect not is_allowed("ann", roles.customer, state => state.specimens.insert(key, specimen))
}

test "each edit gives a draft a new version" {
  key = ("ledger", "d")
  expect is_allowed("dee", roles.designer, state => state.drafts.put(key, draft(2, "Tidier")))
  expect not is_allowed("dee", roles.designer, state => state.drafts.put(key, draft(1, "Tidier")))
}

test "only the foundry releases" {
  next = revision(:layout_safe)
  expect is_allowed("fay", roles.foundry, state => state.revisions.insert(("ledger", 2), next))
  expect not is_allowed("dee", roles.designer, state => state.revisions.insert(("ledger", 2), next))
}

test "revisions are numbered in order, and never change" {
  next = revision(:layout_safe)
  expect not is_allowed("fay", roles.foundry, state => state.revisions.insert(("ledger", 3), next))
  expect not is_allowed("fay", roles.foundry, state => state.revisions.put(("ledger", 1), next))
  expect not is_allowed("fay", roles.foundry, state => state.revisions.remove(("ledger", 1)))
}

test "a customer changes only their own samples" {
  expect is_allowed("ann", roles.customer, state => state.samples.remove(("ann", "0")))
  expect not is_allowed("fay", roles.foundry, state => state.samples.remove(("ann", "0")))
  expect not is_allowed("bo", roles.customer, state => add_samples(edit state, "cy", 1))
}

test "a sample belongs to the customer who wrote it" {
  expect not is_allowed(
    "bo",
    roles.customer,
    state => state.samples.put(("bo", "0"), sample_of("ann")),
  )
}

test "a customer has at most 200 samples" {
  expect is_allowed("bo", roles.customer, state => add_samples(edit state, "bo", 200))
  expect not is_allowed("bo", roles.customer, state => add_samples(edit state, "bo", 201))
}

test "a customer changes only their own documents" {
  expect is_allowed("ann", roles.customer, state => state.documents.remove(("ann", "0")))
  expect not is_allowed("fay", roles.foundry, state => state.documents.remove(("ann", "0")))
}

test "a document belongs to the customer who wrote it" {
  anns = document_of("ann")
  expect not is_allowed("bo", roles.customer, state => state.documents.put(("bo", "0"), anns))
}

test "documents share the quota of samples" {
  document_count = each(1, 200)
  sample_count = each(200, 201) - document_count
  is_within = is_allowed("bo", roles.customer, state => {
    add_samples(edit state, "bo", sample_count)
    add_documents(edit state, "bo", document_count)
  })

  expect is_within == (sample_count + document_count == 200)
}

test "a removed member's samples and documents are deleted, and nobody else's are" {
  var state = example_state(), tx = saved_state.fake_tx("bo", Moment.epoch())
  add_samples(edit state, "bo", 2)
  add_documents(edit state, "bo", 2)
  state.remove_member(edit tx, "bo")
  expect state.samples.all().keys() == [("ann", "0")]
  expect state.documents.all().keys() == [("ann", "0")]
}

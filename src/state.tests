// These tests break each rule in `State.rules` on purpose. The routes never do, so nothing else
// would notice if a rule were weakened or removed.

// Returns the name of the rule that this edit breaks, if a member of staff makes it.
fn broken_rule(make_edit: fn(edit State)) -> Text? { broken_from(sample(), make_edit) }

fn broken_from(before: State, role: Int = staff_role, make_edit: fn(edit State)) -> Text? {
  var after = copy before, tx = saved_state.fake_tx("sam", Moment.epoch(), role)
  make_edit(edit after)
  saved_state.run_rules(before, after, edit tx)
  tx.broken_rule.map(rule => "{rule.text()}")
}

fn sample() -> State {
  var state = State {}
  state.archives.insert("mission", Archive { name: "Mission" })
  state.scans.insert("scan", Scan {
    file: attachments.fake_file("bytes"),
    media_type: "image/tiff",
  })

  entry = Entry { reference: "A", title: "Letter", scan: "0".repeat(64) }
  state.items.insert("a", Item { archive: "mission", delivery: "first", entry, status: :waiting })
  state.locals.insert("a", Local { restrictions: ["ceremony", "family"] })
  state.lifts.insert(("a", "1"), sample_lift("family"))  // It has been restricted again since.
  state.descriptions.insert("d", Description {
    kind: :name,
    text: "Siyam",
    corrects: "Simon",
    pages: Pages { volume: "Vol 1", first: 2, last: 3 },
    rewords: none,
    written: sample_stamp(),
  })

  state.lists.insert("list", CorrectionList {
    archive: "mission",
    choices: [],
    corrections: [],
    prepared: sample_stamp(),
  })

  state.deliveries.insert("first", sample_delivery())
  state.collections.insert("fishing", Collection { title: "Fishing", parent: none, position: 0 })
  state
}

fn sample_stamp() -> Stamp { Stamp { by: "sam", at: Moment.epoch() } }

fn sample_lift(restriction: Name) -> Lift {
  Lift { restriction, reason: "Asked", lifted: sample_stamp() }
}

fn sample_link() -> Link { Link { pages: none, replaces: true, made: sample_stamp() } }

fn sample_delivery() -> Delivery {
  Delivery { archive: "mission", label: "Box", entered: sample_stamp(), receipts: [] }
}

test "an archive is never removed" {
  expect broken_rule(state => state.archives.insert("museum", Archive { name: "Museum" })) is none
  expect broken_rule(state => state.archives.remove("mission")) == "an archive is never removed"
}

test "a collection is never removed" {
  expect broken_rule(state => state.collections.remove("fishing"))
    == "a collection is never removed"
}

test "only staff change the records" {
  rule = "only staff change the records"
  expect broken_from(sample(), 0, _ => {}) is none
  expect broken_from(sample(), 0, state => {
    state.locals.put("a", Local { restrictions: ["family"] })
    state.lifts.insert(("a", "2"), sample_lift("ceremony"))
  }) == rule

  expect broken_from(sample(), 0, state => settle(edit state, sample_stamp())) == rule
  expect broken_from(sample(), 0, state => post_letter(edit state, "mission", [], true)) == rule
}

test "only an admin decides what an account may see" {
  expect broken_rule(state => state.grants.put("rae", :reader(["ceremony"])))
    == "only an admin decides what an account may see"
}

test "what was delivered is kept as it came" {
  rule = "what was delivered is kept as it came"
  expect broken_rule(state => state.scans.remove("scan")) == rule
  expect broken_rule(state => state.deliveries.remove("first")) == rule
  expect broken_rule(state => state.items.remove("a")) == rule
  expect broken_rule(state => {
    _ = state.items.update("a", item => { item.entry.title = "Note" })
  }) == rule

  expect broken_rule(state => {
    _ = state.items.update("a", item => { item.delivery = "second" })
  }) == rule
}

test "a scan gives way only to another copy of the same bytes" {
  scan = Scan { file: attachments.fake_file("damaged"), media_type: "image/tiff" }
  good = attachments.fake_file("bytes")
  var before = sample()
  before.scans.insert(good.sha256, scan)
  expect broken_from(before, state => state.scans.put(good.sha256, Scan { ..scan, file: good }))
    is none

  wrong = each(
    Scan { ..scan, file: attachments.fake_file("other") },
    Scan { file: good, media_type: "text/plain" },
  )
  expect broken_from(before, state => state.scans.put(good.sha256, wrong))
    == "what was delivered is kept as it came"
}

test "an item arrives in a delivery, with the archive's restrictions" {
  (is_delivered, label) = (each(true, false), each("medical", "family"))
  broken = broken_rule(state => {
    var item = state.item("a")
    item.entry.restrictions = ["medical"]
    state.items.insert("b", item)
    state.locals.insert("b", Local { restrictions: [label] })
    if is_delivered { state.deliveries.insert("second", sample_delivery()) }
  })

  if is_delivered and label == "medical" {
    expect broken is none
  } else {
    expect broken == "an item arrives in a delivery, with the archive's restrictions"
  }
}

test "a delivery moves no collection and undoes no match" {
  var before = sample()
  before.links.insert(("a", "b"), sample_link())
  (is_delivered, is_move) = (each(true, false), each(true, false))
  broken = broken_from(before, state => {
    if is_delivered { state.deliveries.insert("second", sample_delivery()) }
    if is_move {
      _ = state.collections.update("fishing", collection => { collection.position = 1 })
    } else {
      state.links.remove(("a", "b"))
    }
  })

  if is_delivered {
    expect broken == "a delivery changes nothing that the office has kept about an item"
  } else {
    expect broken is none
  }
}

test "a delivery changes nothing that the office has kept about an item" {
  expect broken_rule(state => state.edit_local("a", local => local.restrict(["medical"]))) is none
  expect broken_rule(state => {
    state.deliveries.insert("second", sample_delivery())
    state.edit_local("a", local => local.restrict(["medical"]))
  }) == "a delivery changes nothing that the office has kept about an item"
}

test "a delivery sets aside no guard" {
  expect broken_rule(state => {
    state.deliveries.insert("second", sample_delivery())
    state.lifts.insert(("a", "2"), Lift { ..sample_lift("health"), guard: "b" })
  }) == "a delivery changes nothing that the office has kept about an item"
}

test "a restriction ends only by a lift that's kept" {
  rule = "a restriction ends only by a lift that's kept"
  expect broken_rule(state => state.locals.put("a", Local {})) == rule
  expect broken_rule(state => state.locals.remove("a")) == rule
  expect broken_rule(state => state.lifts.remove(("a", "1"))) == rule
}

// Leaves item "a" with just the restrictions `left`, and records a lift for the item `id`.
fn broken_by_lift(id: Str, lift: Lift, left: List<Name>) -> Text? {
  broken_rule(state => {
    state.locals.put("a", Local { ..state.local("a"), restrictions: left })
    state.lifts.insert((id, "2"), lift)
  })
}

test "a lift ends only the restriction that it names, and says who made it" {
  rule = "a restriction ends only by a lift that's kept"
  lift = sample_lift("ceremony")
  expect broken_by_lift("a", lift, ["family"]) is none
  expect broken_by_lift("a", lift, []) == rule
  expect broken_by_lift("a", lift, ["ceremony"]) == rule
  expect broken_by_lift("a", Lift { ..lift, guard: "b" }, ["family"]) == rule
  expect broken_by_lift("b", lift, ["family"]) == rule
  expect broken_by_lift("a", Lift { ..lift, lifted: Stamp { ..lift.lifted, by: "kit" } }, [
    "family",
  ]) == rule
}

test "a replaced item's guard stands until its restriction is lifted" {
  var before = sample()
  before.items.put("a", Item { ..before.item("a"), status: :replaced })
  key = ("b", "a", "ceremony")
  before.standing.insert(key, Standing { is_by_pages: true })
  expect broken_from(before, state => state.standing.remove(key))
    == "a replaced item's guard stands until its restriction is lifted"

  is_lifted = each(true, false)
  expect broken_from(before, state => {
    state.standing.remove(key)
    if is_lifted {
      state.locals.put("a", Local { restrictions: ["family"] })
      state.lifts.insert(("a", "2"), sample_lift("ceremony"))
    } else {
      state.items.put("a", Item { ..state.item("a"), status: :current })
    }
  }) is none
}

test "the community's wording is never overwritten" {
  rule = "the community's wording is never overwritten"
  expect broken_rule(state => state.descriptions.remove("d")) == rule
  expect broken_rule(state => {
    _ = state.descriptions.update("d", row => { row.text = "Simon" })
  }) == rule
}

test "what staff took off an item is never forgotten" {
  rule = "what staff took off an item is never forgotten"
  var before = sample()
  before.losses.insert(("a", "d"), :reworded_as("e"))
  expect broken_from(before, state => state.losses.put(("a", "d"), :taken_off)) is none

  before.losses.put(("a", "d"), :taken_off)
  expect broken_from(before, state => state.losses.put(("a", "d"), :reworded_as("e"))) == rule
  expect broken_from(before, state => state.losses.remove(("a", "d"))) == rule
}

test "an item inherits every restriction of those it continues" {
  for label in ["ceremony", "medical"] {
    broken = broken_rule(state => {
      state.locals.insert("b", Local { restrictions: ["family", label] })
      state.links.insert(("a", "b"), sample_link())
    })

    expect (broken is none) == (label == "ceremony")
  }
}

// Links "a" to "b", which is continued by "c", and that by "d". Only `heirs` inherit from it.
fn broken_by_late_match(heirs: [Str]) -> Text? {
  link = sample_link()
  var before = sample()
  for id in ["b", "c", "d"] { before.locals.insert(id, Local {}) }
  before.links.insert(("b", "c"), link)
  before.links.insert(("c", "d"), link)
  broken_from(before, state => {
    state.links.insert(("a", "b"), link)
    for id in heirs {
      state.edit_local(id, local => local.restrict(["ceremony", "family"]))
    }
  })
}

test "what a match passes on restricts the item's later versions too" {
  rule = "what a match passes on restricts the item's later versions too"
  expect broken_by_late_match(["b", "c", "d"]) is none
  expect broken_by_late_match(["b", "c"]) == rule
  expect broken_by_late_match(["b", "d"]) == rule
}

fn settle(edit state: State, answered: Stamp?) {
  state.items.put("a", Item { ..state.item("a"), status: :current, answered })
}

test "a doubtful item waits until staff have answered" {
  expect broken_rule(state => settle(edit state, none))
    == "a doubtful item waits until staff have answered"
  expect broken_rule(state => settle(edit state, sample_stamp())) is none
}

fn post_letter(edit state: State, archive: Str, take corrections: List<Correction>, is_sent: Bool) {
  if is_sent {
    _ = state.lists.update("list", list => { list.sent = sample_stamp() })
  }

  state.letters.put((archive, "list"), Letter { sent_at: Moment.epoch(), corrections })
}

test "an archive gets only a list that was sent to it, as it was prepared" {
  rule = "an archive gets only a list that was sent to it, as it was prepared"
  extra = Correction { reference: "A", kind: :name, corrects: none, text: "Siyam", pages: none }
  expect broken_rule(state => post_letter(edit state, "mission", [], true)) is none
  expect broken_rule(state => post_letter(edit state, "mission", [], false)) == rule
  expect broken_rule(state => post_letter(edit state, "museum", [], true)) == rule
  expect broken_rule(state => post_letter(edit state, "mission", [extra], true)) == rule
  expect broken_rule(state => {
    _ = state.lists.update("list", list => list.corrections.push(extra))
  }) == rule
}

// Returns the rule that's broken by editing the list, once it has been sent and perhaps withdrawn.
fn broken_by_list_edit(is_withdrawn: Bool, change: fn(edit CorrectionList)) -> Text? {
  var before = sample()
  _ = before.lists.update("list", list => {
    list.sent = sample_stamp()
    if is_withdrawn { list.withdrawn = sample_stamp() }
  })

  broken_from(before, state => { _ = state.lists.update("list", change) })
}

test "a list's choices are fixed, and sending or withdrawing it is never undone" {
  rule = "an archive gets only a list that was sent to it, as it was prepared"
  (choice, other) = (Choice { item: "a", description: "d" }, Stamp { ..sample_stamp(), by: "kit" })
  expect broken_rule(state => {
    _ = state.lists.update("list", list => list.choices.push(choice))
  }) == rule

  expect broken_rule(state => state.lists.remove("list")) == rule
  expect broken_by_list_edit(false, list => { list.withdrawn = other }) is none
  expect broken_by_list_edit(false, list => { list.archive = "museum" }) == rule
  expect broken_by_list_edit(false, list => { list.prepared = other }) == rule
  expect broken_by_list_edit(false, list => { list.sent = each(none, some(other)) }) == rule
  expect broken_by_list_edit(true, list => { list.withdrawn = none }) == rule
}

test "a withdrawn list is hidden from its archive" {
  var before = sample()
  post_letter(edit before, "mission", [], true)
  is_removed = each(true, false)
  broken = broken_from(before, state => {
    _ = state.lists.update("list", list => { list.withdrawn = sample_stamp() })
    if is_removed { state.letters.remove(("mission", "list")) }
  })

  expect broken
    == if is_removed { none } else { some("a withdrawn list is hidden from its archive") }
}

fn broken_by_draft(corrections: List<Correction>, before: State = sample()) -> Text? {
  broken_from(before, state => state.lists.insert("draft", CorrectionList {
    archive: "mission",
    choices: [Choice { item: "a", description: "d" }],
    corrections,
    prepared: sample_stamp(),
  }))
}

test "a list has just the words that were chosen" {
  rule = "a list has just the words that were chosen"
  range = Pages { volume: "Box 2", first: 2, last: 3 }
  chosen = Correction {
    reference: "A",
    kind: :name,
    corrects: "Simon",
    text: "Siyam",
    pages: range,
  }

  expect broken_by_draft([chosen]) is none
  expect broken_by_draft([]) == rule and broken_by_draft([chosen, chosen]) == rule

  wrong = each(
    Correction { ..chosen, reference: "B" },
    Correction { ..chosen, kind: :note },
    Correction { ..chosen, corrects: none },
    Correction { ..chosen, text: "Ours alone" },
    Correction { ..chosen, pages: none },
  )

  expect broken_by_draft([wrong]) == rule
}

test "only runs give a correction other page numbers" {
  (first, last) = each((1, 3), (2, 4))
  pages = Pages { volume: "Box 2", first, last }
  moved = Correction { reference: "A", kind: :name, corrects: "Simon", text: "Siyam", pages }
  var before = sample()
  by_runs = Link { ..sample_link(), runs: [Run { first: 2, last: 3, at: 1 }] }
  before.links.insert(("1", "a"), sample_link())
  before.links.insert(("a", "b"), by_runs)
  expect broken_by_draft([moved], before) == "only runs give a correction other page numbers"

  before.links.insert(("0", each("1", "a")), by_runs)
  expect broken_by_draft([moved], before) is none
}

fn changes_lineage(make_edit: fn(edit State)) -> Bool {
  before = sample()
  var after = copy before
  make_edit(edit after)
  not has_same_lineage(before, after)
}

// Otherwise a delivery could be saved with verdicts from before the change.
test "an answer or a match makes a delivery that's under way be matched again" {
  expect changes_lineage(state => settle(edit state, sample_stamp()))
  expect changes_lineage(state => state.links.insert(("a", "b"), sample_link()))
  expect not changes_lineage(state => state.edit_local("a", local => local.describe("d")))
}

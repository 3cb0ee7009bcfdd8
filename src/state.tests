// These tests break each rule in `State.rules` on purpose. The routes never do, so nothing else
// would notice if a rule were weakened or removed.

// Returns the name of the rule that this edit breaks, if a member of staff makes it.
fn broken_rule(make_edit: fn(edit State)) -> Text? {
  before = sample()
  var after = copy before, tx = saved_state.fake_tx("sam", Moment.epoch(), role: staff_role)
  make_edit(edit after)
  saved_state.run_rules(before, after, edit tx)
  tx.broken_rule.map(rule => "{rule.text()}")
}

fn sample() -> State {
  var state = State {}
  state.archives.insert("mission", Archive { name: "Mission" })
  state.scans.insert("scan", Scan {
    file: attachments.fake_file("bytes"),
    media_type: "image/tiff",
  })

  state
}

test "an archive is never removed" {
  expect broken_rule(state => state.archives.insert("museum", Archive { name: "Museum" })) is none
  expect broken_rule(state => state.archives.remove("mission")) == "an archive is never removed"
}

test "only an admin decides what an account may see" {
  expect broken_rule(state => state.grants.put("rae", :reader(["ceremony"])))
    == "only an admin decides what an account may see"
}

test "a scan is kept as it came" {
  expect broken_rule(state => state.scans.remove("scan")) == "a scan is kept as it came"
}

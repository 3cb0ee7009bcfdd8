// Scenes in which the archive renames a volume that we've described.
import server/scenarios { Reply }
import ./descriptions { PageRange, Wording }
import ./office { Office, created, open_office, paged, with_server }
import ./state { Entry }

data Register { desk: Office, id: Text, kwel: Text }

// Pages 1 to 200 of "Vol 7", which are placed, restricted and described.
fn open_register() -> Register {
  desk = open_office()
  id = desk.deliver("new", [paged("RG10/7", "a", 1, 200, "Vol 7")])[0]
  desk.place(id, desk.add_collection("Baptisms"), 1)
  desk.restrict(id, "family")
  _ = desk.describe(id, "Siyam", 10)
  page = PageRange { first: 142, last: 142 }
  kwel = desk.add_wording(id, Wording { kind: :name, text: "Kwel", corrects: "Paul", pages: page })
  _ = desk.add_wording(id, Wording { kind: :title, text: "Our baptisms" })
  Register { desk, id, kwel }
}

fn Office.rename(self) -> Text {
  @deliver("matched", [paged("N/7", "a", 1, 200, "Box 12")])[0]
}

// With a new scan, the renamed volume isn't recognized.
fn Office.rename_unmatched(self) -> Text {
  @deliver("new", [paged("N/7", "d", 1, 200, "Box 12")])[0]
}

fn Office.split(self, volume: Str = "Box 12") -> List<Text> {
  @deliver("matched", [paged("N/7a", "b", 1, 100, volume), paged("N/7b", "c", 101, 200, volume)])
}

fn Office.expect_divided(self, parts: [Text]) {
  expect @wording(parts[0]) == "Siyam,Our baptisms"
  expect @wording(parts[1]) == "Kwel,Our baptisms"
  for id in parts { expect @restrictions(id) == "family" }
}

// Returns the volume and pages that an item or a catalog record gives for one description.
fn pages_at(record: Reply, index: Int) -> Text {
  at = "descriptions.{index}.pages"
  "{record.text_at("{at}.volume")} {record.int_at("{at}.first")}-{record.int_at("{at}.last")}"
}

test "after a renaming and a split, a name is only on the part with its page" with scenarios {
  with_server(() => {
    desk = open_register().desk
    _ = desk.rename()
    desk.expect_divided(desk.split())
  })
}

test "opening one part of a renamed volume shows no name from the other" with scenarios {
  with_server(() => {
    desk = open_register().desk
    _ = desk.rename()
    parts = desk.split()
    expect desk.lift(parts[0], "family").status() == 200

    rae = desk.add_reader("rae", [])
    record = rae.get("/catalog/{parts[0]}")
    expect record.int_at("descriptions.size") == 2
    expect record.text_at("descriptions.0.text") == "Siyam"
    expect record.text_at("descriptions.1.text") == "Our baptisms"
    expect pages_at(record, 0) == "Box 12 10-10"
    expect rae.get("/catalog/{parts[1]}").status() == 404
  })
}

test "each item and each new list uses its own name for the volume" with scenarios {
  with_server(() => {
    Register { desk, id, kwel } = open_register()
    first_list = created(desk.choose(id, kwel, ["family"]))
    expect desk.send_list(first_list).status() == 200
    _ = desk.rename()
    part = desk.split()[1]
    expect pages_at(desk.item(part), 0) == "Box 12 142-142"
    expect pages_at(desk.item(id), 1) == "Vol 7 142-142"
    for field in ["id", "kind", "text", "corrects", "written"] {
      expect desk.item(part).json_at("descriptions.0.{field}")
        == desk.item(id).json_at("descriptions.1.{field}")
    }

    second_list = created(desk.choose(part, kwel, ["family"]))
    expect desk.send_list(second_list).status() == 200
    expect desk.staff.get("/lists/{second_list}/csv").body.lines()[1]
      == "N/7b,Box 12,142,142,name,Paul,Kwel"
    expect desk.staff.get("/lists/{first_list}/csv").body.lines()[1]
      == "RG10/7,Vol 7,142,142,name,Paul,Kwel"
  })
}

test "a note that's added under the old name follows its pages" with scenarios {
  with_server(() => {
    Register { desk, id, kwel: _ } = open_register()
    _ = desk.rename()
    parts = desk.split()
    _ = desk.add_wording(id, Wording {
      kind: :note,
      text: "Late",
      pages: PageRange { first: 150, last: 150 },
    })

    _ = desk.add_wording(id, Wording {
      kind: :note,
      text: "Across",
      pages: PageRange { first: 100, last: 101 },
    })

    expect desk.wording(parts[0]) == "Siyam,Our baptisms,Across"
    expect desk.wording(parts[1]) == "Kwel,Our baptisms,Late,Across"
  })
}

test "names follow their pages through two renamings" with scenarios {
  with_server(() => {
    desk = open_register().desk
    _ = desk.rename()
    _ = desk.deliver("matched", [paged("M/7", "a", 1, 200, "Shelf 3")])
    parts = desk.split("Shelf 3")
    desk.expect_divided(parts)
    expect pages_at(desk.item(parts[1]), 0) == "Shelf 3 142-142"
  })
}

test "names follow their pages when staff match the renamed volume" with scenarios {
  with_server(() => {
    Register { desk, id, kwel: _ } = open_register()
    expect desk.link(desk.rename_unmatched(), [id], each("by_pages", "nothing")).status() == 200
    desk.expect_divided(desk.split())
  })
}

test "a match that's made wholly says nothing about pages" with scenarios {
  with_server(() => {
    Register { desk, id, kwel: _ } = open_register()
    expect desk.link(desk.rename_unmatched(), [id], "wholly").status() == 200
    for part in desk.split() {
      expect desk.wording(part) == "Siyam,Kwel,Our baptisms"
      expect pages_at(desk.item(part), 1) == "Vol 7 142-142"
    }
  })
}

test "where the name and the range both differ, descriptions keep their old pages" with scenarios {
  with_server(() => {
    Register { desk, id, kwel: _ } = open_register()
    entry = Entry { ..paged("N/7b", "c", 1, 100, "Box 12"), former_references: ["RG10/7"] }
    part = desk.deliver("doubtful", [entry])[0]
    expect desk.link(part, [id]).status() == 200
    expect desk.wording(part) == "Siyam,Kwel,Our baptisms"
    expect pages_at(desk.item(part), 1) == "Vol 7 142-142"
  })
}

test "a name that's reworded on the whole volume follows its new page" with scenarios {
  with_server(() => {
    Register { desk, id, kwel } = open_register()
    volume = each("Box 12", "Vol 7")
    if volume == "Box 12" { _ = desk.rename() }
    parts = desk.split(volume)
    respelled = desk.reword(id, kwel, "Kw'el", 142)
    expect desk.wording(parts[0]) == "Siyam,Our baptisms"
    expect desk.wording(parts[1]) == "Kw'el,Our baptisms"

    _ = desk.reword(id, respelled, "Kw'el", 42)
    expect desk.wording(id) == "Siyam,Kw'el,Our baptisms"
    expect desk.wording(parts[0]) == "Siyam,Our baptisms,Kw'el"
    expect desk.wording(parts[1]) == "Our baptisms"
    expect pages_at(desk.item(parts[0]), 2) == "{volume} 42-42"
  })
}

test "a stray name stays until staff remove it, and isn't given new wording" with scenarios {
  with_server(() => {
    // A match that's put right after the split leaves "Kwel" on the first part.
    Register { desk, id, kwel } = open_register()
    renamed = desk.rename_unmatched()
    expect desk.link(renamed, [id], "wholly").status() == 200
    parts = desk.split()
    expect desk.staff.delete("/items/{renamed}/continues/{id}").status() == 204
    expect desk.link(renamed, [id]).status() == 200

    rescanned = desk.deliver("matched", [paged("N/7a", "e", 1, 100, "Box 12")])[0]
    expect pages_at(desk.item(rescanned), 1) == "Box 12 142-142"
    _ = desk.reword(id, kwel, "Kw'el", 142)
    expect desk.wording(parts[1]) == "Siyam,Kw'el,Our baptisms"
    expect desk.wording(rescanned) == "Siyam,Kwel,Our baptisms"

    expect desk.staff.delete("/items/{rescanned}/descriptions/{kwel}").status() == 204
    expect desk.wording(rescanned) == "Siyam,Our baptisms"
  })
}

test "a renaming gives no new name to pages that aren't known to be the item's" with scenarios {
  with_server(() => {
    Register { desk, id, kwel: _ } = open_register()
    _ = desk.rename()
    _ = desk.split()
    loose = desk.deliver("new", [paged("Loose", "d", 1, 20, "Loose leaves")])[0]
    _ = desk.describe(loose, "Other", 10)
    bound = desk.deliver("matched", [paged("Bound", "e", 1, 200, "Box 12")])[0]

    // The link to the first version says nothing about pages, but those through its parts do.
    expect desk.link(bound, [loose, id], "wholly").status() == 200

    _ = desk.deliver("matched", [paged("M/7", "e", 1, 200, "Shelf 3")])
    halves = [paged("M/7a", "f", 1, 100, "Shelf 3"), paged("M/7b", "f", 101, 200, "Shelf 3")]
    ids = desk.deliver("matched", halves)
    expect desk.wording(ids[0]) == "Siyam,Our baptisms,Other"
    expect desk.wording(ids[1]) == "Our baptisms,Kwel,Other"
    expect pages_at(desk.item(ids[1]), 1) == "Shelf 3 142-142"
    expect pages_at(desk.item(ids[1]), 2) == "Loose leaves 10-10"
  })
}

test "two volumes that swap names keep their own descriptions" with scenarios {
  with_server(() => {
    desk = open_register().desk
    other = desk.deliver("new", [paged("RG10/8", "d", 201, 400, "Vol 8")])[0]
    _ = desk.describe(other, "Other", 300)
    swapped = [paged("N/7", "a", 1, 200, "Vol 8"), paged("N/8", "d", 201, 400, "Vol 7")]
    ids = desk.deliver("matched", swapped)
    expect pages_at(desk.item(ids[1]), 0) == "Vol 7 300-300"

    parts = desk.split("VOL 8")
    desk.expect_divided(parts)
    expect pages_at(desk.item(parts[1]), 0) == "VOL 8 142-142"
  })
}

test "a draft keeps its volume name, and undoing a renaming brings back the old one"
    with scenarios {
  with_server(() => {
    Register { desk, id, kwel } = open_register()
    renamed = desk.rename()
    draft = created(desk.choose(renamed, kwel, ["family"]))
    expect desk.staff.get("/descriptions/{kwel}").text_at("pages.volume") == "Vol 7"

    expect desk.staff.delete("/items/{renamed}/continues/{id}").status() == 204
    expect pages_at(desk.item(renamed), 1) == "Vol 7 142-142"
    expect desk.send_list(draft).text_at("corrections.0.pages.volume") == "Box 12"
  })
}

test "what a description's pages are called doesn't depend on other descriptions" with scenarios {
  with_server(() => {
    Register { desk, id, kwel: _ } = open_register()
    renamed = desk.rename()
    loose = desk.deliver("new", [paged("Loose", "b", 1, 20, "Loose leaves")])[0]
    copied = desk.deliver("new", [paged("Copy", "c", 1, 20, "Copies")])[0]
    expect desk.link(copied, [id, loose]).status() == 200

    // "Siyam" comes by two links, under two names, and neither is this item's.
    bound = desk.deliver("new", [paged("Bound", "d", 1, 50, "Shelf 3")])[0]
    expect desk.link(bound, [renamed, copied]).status() == 200
    expect pages_at(desk.item(bound), 0) == "Box 12 10-10"
    _ = desk.describe(loose, "Other", 5)
    expect pages_at(desk.item(bound), 0) == "Box 12 10-10"
  })
}

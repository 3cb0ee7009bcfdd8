// Starts the server on data that was saved by older builds. The scripts in samples/ say what's in
// it.
import server/scenarios { kill, start }
import ./office { Office, ids_in, paged, run, signed_in }
import ./main
import ./pages { Page }

const before_wholly = embed "../samples/before-wholly/"
const before_guards = embed "../samples/before-guards/"
const before_spellings = embed "../samples/before-spellings/"

fn with_old_data(old_files: [(Str, [u8])] = before_wholly, scene: fn(Office)) {
  paths = old_files.map(((name, _)) => "data/{name}")
  files = List.filled_by(paths.size, i => (paths[i][..], old_files[i].1))

  // A scene can't log in with a password that the real program hashed, so it adds another admin.
  settings: List<Str> = ["ADMIN_NAME=sam", "ADMIN_PASSWORD=sam password"]
  scenarios.run(main.main, settings: settings, files: files, () => {
    staff = signed_in("sam")
    for contents in ["a", "b"] { _ = staff.post("/scans", contents, :text) }
    scene(Office { staff, archive: ids_in(staff.get("/archives"))[0] })
  })
}

fn Office.find(self, reference: Str) -> Text {
  ids_in(@staff.get("/archives/{@archive}/items?reference={reference.percent_encode()}"))[0]
}

// Returns an item's names, each with the volume and page that it gives for it.
fn Office.names(self, id: Str) -> Text {
  item = @item(id)
  List
    .filled_by(item.int_at("descriptions.size"), i => {
      at = "descriptions.{i}"
      "{item.text_at("{at}.text")} {item.text_at("{at}.pages.volume")} {item.int_at("{at}.pages.first")}"
    })
    .join(", ")
}

// Splits a volume after page 100, and returns the names on each part.
fn Office.names_after_split(self, volume: Str, last: Page = 200) -> List<Text> {
  parts = @deliver("matched", [paged("1", "a", 1, 100, volume), paged("2", "b", 101, last, volume)])
  for id in parts { expect @restrictions(id) == "family" }
  parts.map(id => @names(id))
}

test "names follow their pages through a renaming that was saved before" with scenarios {
  with_old_data(desk => {
    if each(false, true) {
      kill()
      start([])
    }

    expect desk.names(desk.find("A")) == "Siyam Vol A 10, Kwel Vol A 142"
    expect desk.names(desk.find("A renamed")) == "Siyam Box A 10, Kwel Box A 142"
    expect desk.names_after_split("Box A") == ["Siyam Box A 10", "Kwel Box A 142"]
  })
}

test "old lists keep their volume name, and an old draft can still be sent" with scenarios {
  with_old_data(desk => {
    lists = ids_in(desk.staff.get("/archives/{desk.archive}/lists"))
    mia = desk.add_archivist("mia")
    expect ids_in(mia.get("/corrections")) == lists[..1]
    expect desk.send_list(lists[1]).status() == 200
    for id in lists {
      expect mia.get("/corrections/{id}/csv").body.lines()[1]
        == "A renamed,Vol A,142,142,name,,Kwel"
    }

    renamed = desk.find("A renamed")
    draft = desk.choose(renamed, desk.item(renamed).text_at("descriptions.1.id"), ["family"])
    expect draft.text_at("corrections.0.pages.volume") == "Box A"
  })
}

test "old strays, lifts, restrictions and scans are as they were" with scenarios {
  with_old_data(desk => {
    (first, second) = (desk.find("B first"), desk.find("B second"))
    for id in [first, second] { expect desk.names(id) == "Siyam Box B 10, Kwel Box B 142" }
    expect desk.item(first).text_at("lifts.0.reason") == "Agreed"

    rae = desk.add_reader("rae", [])
    expect ids_in(rae.get("/collections/{ids_in(rae.get("/collections"))[0]}/items")) == [first]
    expect rae.get("/catalog/{first}/scan").body == "B1"
    expect rae.get("/catalog/{second}").status() == 404
  })
}

test "an old match of equal ranges counts as a renaming, until it's made again wholly"
    with scenarios {
  with_old_data(desk => {
    if each(false, true) {
      (earlier, later) = (desk.find("C"), desk.find("C renamed"))
      expect desk.staff.delete("/items/{later}/continues/{earlier}").status() == 204
      expect desk.link(later, [earlier], "wholly").status() == 200
      for names in desk.names_after_split("Box C") {
        expect names == "Siyam Vol C 10, Kwel Vol C 142"
      }
    } else {
      expect desk.names_after_split("Box C") == ["Siyam Box C 10", "Kwel Box C 142"]
    }
  })
}

test "an old match whose name and range both differ says nothing about pages" with scenarios {
  with_old_data(desk => {
    for names in desk.names_after_split("Box D", 150) {
      expect names == "Siyam Vol D 10, Kwel Vol D 142"
    }
  })
}

test "a note that an older build took off a part doesn't come back by rewording" with scenarios {
  with_old_data(before_guards, desk => {
    (volume, parts) = (desk.find("W"), ["P", "Q", "R"].map(name => desk.find(name)))
    moved = desk.reword(volume, desk.item(volume).text_at("descriptions.0.id"), "Private", 120)
    _ = desk.reword(volume, moved, "Private note")
    expect parts.map(id => desk.wording(id)) == ["", "Public", "Private note"]
  })
}

test "an extract that an older build held closes its volume" with scenarios {
  with_old_data(before_guards, desk => {
    rae = desk.add_reader("rae", [])
    (volume, extract) = (desk.find("V"), desk.find("X"))
    expect ids_in(rae.get("/collections/{ids_in(rae.get("/collections"))[0]}/items"))
      == [desk.find("Y")]
    expect desk.item(volume).json_at("guarded_by")
      == "[\{\"item\":\"{extract}\",\"restriction\":\"health\"}]"
    expect desk.item(extract).text_at("lifts.0.restriction") == "family"
  })
}

test "an old match can be corrected with runs, and its strays go" with scenarios {
  with_old_data(desk => {
    (earlier, later) = (desk.find("D"), desk.find("D renamed"))
    desk.answer(later, [run(earlier, 51, 200, 1)])
    expect desk.names(later) == "Kwel Box D 92" and desk.status(earlier) == "current"

    // Here the stray has been left in its old wording.
    (volume, first) = (desk.find("B renamed"), desk.find("B first"))
    if each(false, true) {
      _ = desk.reword(volume, desk.item(volume).text_at("descriptions.1.id"), "Kw'el", 142)
    }

    desk.answer(first, [run(volume, 1, 100, 1)])
    expect desk.names(first) == "Siyam Box B 10" and desk.restrictions(first) == "family"
  })
}

test "a note that an older build took off a part doesn't come back by correcting the match"
    with scenarios {
  with_old_data(before_guards, desk => {
    (volume, parts) = (desk.find("W"), ["P", "Q", "R"].map(name => desk.find(name)))
    is_undone = each(false, true)
    for i, id in parts {
      if is_undone { desk.unlink(id, volume) }
      desk.answer(id, [run(volume, 50 * i + 2, 50 * i + 51, 50 * i + 1)])
    }

    expect parts.map(id => desk.wording(id)) == ["", "Public", "Privte"]
  })
}

test "a part isn't taken to have lost an old name that an undo has made a stray" with scenarios {
  with_old_data(desk => {
    (volume, renamed) = (desk.find("A"), desk.find("A renamed"))
    halves = [paged("1", "a", 1, 100, "Box A"), paged("2", "b", 101, 200, "Box A")]
    [front, back] = desk.deliver("matched", halves) else panic("two were sent")
    desk.unlink(renamed, volume)
    is_back_undone = each(false, true)
    if is_back_undone { desk.unlink(back, renamed) }

    desk.answer(renamed, [run(volume, 1, 100, 101), run(volume, 101, 200, 1)])
    if is_back_undone { desk.answer(back, [run(renamed, 101, 200, 101)]) }
    expect desk.names(front) == "Kwel Box A 42" and desk.names(back) == "Siyam Box A 110"
  })
}

test "items that were held under two spellings guard each other, and stay unmatched"
    with scenarios {
  with_old_data(before_spellings, desk => {
    (rae, volume, extract) = (desk.add_reader("rae", []), desk.find("V"), desk.find("X"))
    expect rae.get("/catalog/{extract}").status() == 404
    expect desk.item(extract).text_at("guarded_by.0.item") == volume
    expect desk.item(extract).int_at("continues.size") == 0 and desk.restrictions(extract) == ""

    desk.restrict(extract, "family")
    expect desk.item(volume).text_at("guarded_by.0.item") == extract
  })
}

test "an old match between two spellings is still a renaming" with scenarios {
  with_old_data(before_spellings, desk => {
    (front, back) = (desk.find("P"), desk.find("Q"))
    expect desk.names(desk.find("W2")) == "Siyam CÔTE 8 10, Kwel CÔTE 8 142"
    expect desk.names(front) == "Siyam CÔTE 8 10" and desk.names(back) == "Kwel CÔTE 8 142"
    desk.restrict(back, "family")
    expect desk.item(front).int_at("guarded_by.size") == 0
  })
}

// Tests of names that an archive types in more than one way.
import server/scenarios
import ./office { entry, ids_in, open_library, open_office, paged, restricted, with_server }

test "a volume's pages inherit its restriction, however its name is typed" with scenarios {
  with_server(() => {
    library = open_library()
    desk = library.desk
    _ = library.shelve([restricted(paged("V", "a", 1, 200, "Côte 7"), "health")])
    for i, typed in ["Co\u{302}te 7", "CÔTE 7", "Côte\u{a0}7", "Côte  7", "Côte 7\u{a0}"] {
      part = desk.receive("matched", "Part {i}", typed, 10 * i + 1, 10 * i + 10)
      expect desk.restrictions(part) == "health" and library.is_closed(part)
      expect desk.item(part).text_at("delivered.pages.volume") == typed
    }

    _ = desk.receive("new", "Other", "Cote 7", 51, 60)
  })
}

test "a reference is the same with another kind of space" with scenarios {
  with_server(() => {
    desk = open_office()
    _ = desk.deliver("new", [entry("RG 10", "a")])
    again = desk.deliver("doubtful", [entry("RG\u{a0}10", "b")])[0]
    expect desk.item(again).text_at("delivered.reference") == "RG\u{a0}10"
    expect desk.send([entry("É 1", "c"), entry("e\u{301}  1", "d")]).text_at("error")
      == "repeated_reference"
  })
}

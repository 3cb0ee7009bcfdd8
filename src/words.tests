// Tests of names that an archive types in more than one way.
import server/scenarios
import ./candidates
import ./guards { Guards }
import ./local { Local }
import ./state { Entry, Item, State }
import ./office { entry, ids_in, open_library, open_office, paged, restricted, with_server }

test "a volume's pages inherit its restriction, however its name is typed" with scenarios {
  with_server(() => {
    library = open_library()
    desk = library.desk
    _ = library.shelve([restricted(paged("V", "a", 1, 200, "Côte 7"), "health")])
    for i, typed in ["Co\u{302}te 7", "CÔTE 7", "Côte\u{a0}7", "Côte  7", "Côte 7\u{a0}"] {
      part = desk.receive("matched", "Part {i}", typed, 10 * i + 1, 10 * i + 10)
      expect desk.restrictions(part) == "health" and library.is_closed(part)
      expect desk.item(part).text_at("delivered.pages.volume") == typed
    }

    _ = desk.receive("new", "Other", "Cote 7", 51, 60)
  })
}

test "a reference is the same with another kind of space" with scenarios {
  with_server(() => {
    desk = open_office()
    _ = desk.deliver("new", [entry("RG 10", "a")])
    again = desk.deliver("doubtful", [entry("RG\u{a0}10", "b")])[0]
    expect desk.item(again).text_at("delivered.reference") == "RG\u{a0}10"
    expect desk.send([entry("É 1", "c"), entry("e\u{301}  1", "d")]).text_at("error")
      == "repeated_reference"
  })
}

// Each row is one letter, and has the ways to type it.
const letters: List<List<Text>> = [
  ["o", "O"],
  ["ô", "Ô", "o\u{302}", "O\u{302}"],
  ["ǫ́", "Ǫ́", "o\u{328}\u{301}", "O\u{301}\u{328}", "ó\u{328}"],
  ["ł", "Ł"],
  ["σ", "ς", "Σ"],
  ["7"],
]

const spaces: List<Text> = [" ", "  ", "\t", "\u{a0}", " \u{202f}", "\u{3000}\u{2009} "]

// A name is one or two letters, which may be two words. A u8 picks a letter, or how to type one.
data Spelling { first: u8, second: (u8, Bool)? }
data Typing { first: u8, space: u8, second: u8, is_padded: (Bool, Bool) }

fn Spelling.meaning(self) -> (Int, (Int, Bool)?) {
  (@first % letters.size, @second.map(((letter, is_apart)) => (letter % letters.size, is_apart)))
}

fn one_of(ways: [Text], pick: u8) -> Text { ways[pick % ways.size] }

fn Spelling.typed(self, typing: Typing) -> Name {
  var name = one_of(letters[@first % letters.size], typing.first)
  if @second is some((letter, is_apart)) {
    if is_apart { name += one_of(spaces, typing.space) }
    name += one_of(letters[letter % letters.size], typing.second)
  }

  if typing.is_padded.0 { name = "\u{2003}{name}" }
  if typing.is_padded.1 { name += " \u{a0}" }
  name
}

// Holds an item under one name, and says whether the other leads to it: as a reference, as a
// volume, and as a guard.
fn leads_to(held: Name, other: Name) -> List<Bool> {
  var state = State(), guards = Guards()
  hold(edit state, "1", paged(held, "a", 1, 9, held), ["health"])
  by_reference = candidates.find(state, "ours", paged(other, "b", 1, 2, "Elsewhere"))
  by_volume = candidates.find(state, "ours", paged("Part", "b", 1, 2, other))
  hold(edit state, "2", paged("Part", "b", 1, 2, other), [])
  [not by_reference.is_empty(), not by_volume.is_empty(), not guards.on(state, "2").is_empty()]
}

fn hold(edit state: State, id: Str, take entry: Entry, take restrictions: List<Name>) {
  state.items.insert(id, Item { archive: "ours", delivery: id, entry, status: :current })
  state.locals.insert(id, Local { restrictions })
}

test "two names are the same just when their letters and words are, however they're typed" (
  spelling: Spelling,
  other: Spelling?,
  typings: (Typing, Typing),
) {
  second = other else spelling
  is_same = spelling.meaning() == second.meaning()
  expect leads_to(spelling.typed(typings.0), second.typed(typings.1)) == List.filled(3, is_same)
}

test "a name's key may be empty, or longer than a name can be" {
  name: Name = each("\u{a0}", "\u{958}".repeat(100))
  expect leads_to(name, name) == [true, true, true]
}

test "the short way to a plain name's key gives the same as the long way" (picks: List<u8>) {
  name = picks.map(pick => one_of(["a", "Z", "~", " ", "\t", "\u{b}", "\u{7f}"], pick)).join("")
  expect reference_key(name) == unicode.name_key(unicode.words(name).join(" "))
}

test "no character adds a digit to a key, or takes one away" {
  for code in 0..0x11_0000 {
    name = "1{Char.of(u32(code)) else continue}2"
    expect digit_hash(reference_key(name)) == digit_hash(name)
  }
}

// README.md lists these.
test "some letters and marks aren't the same as their other forms" {
  for (a, b) in [
    ("Tłı̨chǫ", "TŁĮCHǪ"),
    ("İz", "iz"),
    ("ł", "l\u{337}"),
    ("ŧ", "t\u{335}"),
    ("ḵ", "k\u{332}"),
    ("ʔ", "Ɂ"),
    ("χ", "Ꭓ"),
    ("k\u{313}", "kʼ"),
    ("kʼ", "k'"),
    ("k’", "k'"),
    ("a\u{200b}b", "a b"),
    ("RG10", "RG 10"),
  ] {
    expect not is_same_reference(a, b)
  }

  expect is_same_reference("Straße", "STRASSE")
    and is_same_reference("SENĆOŦEN ꞭꟜɁ", "senćoŧen ɬƛɂ")
}

test "items are listed by the start of a reference, however that's typed" with scenarios {
  with_server(() => {
    desk = open_office()
    ids = desk.deliver("new", [
      entry("Côte 1\u{a0}", "a"),
      entry("CÔTE 1 b", "b"),
      entry("côte  10", "c"),
    ])
    (typed, count) =
      each(("co\u{302}te\u{a0}1", 3), ("Côte 1 ", 2), ("Côte 1\u{a0}", 2), ("Cote", 0))
    path = "/archives/{desk.archive}/items?reference={typed.percent_encode()}"
    expect ids_in(desk.staff.get(path)) == ids[..count]
  })
}

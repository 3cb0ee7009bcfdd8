// Helpers for scenes, which run the real server on a simulated network, disk and clock.
import codec
import json { Json }
import sha256
import server/scenarios { Reply, TestClient, anonymous, as_user }
import ./descriptions { PageRange, Wording }
import ./main
import ./pages { Page, Pages }
import ./runs { GivenRun }
import ./state { Choice, Entry }
import ./words { Name }

pub fn with_server(scene: fn()) {
  scenarios.run(main.main, settings: ["ADMIN_NAME=admin", "ADMIN_PASSWORD=admin password"], scene)
}

pub fn try_login(name: Str, password: Str) -> Reply {
  anonymous().post("/login", json.object().put("name", name).put("password", password).finish())
}

pub fn signed_in(name: Str) -> TestClient {
  as_user(name).with_login(try_login(name, "{name} password"))
}

// Returns the id of what a request has made.
pub fn created(reply: Reply) -> Text {
  expect reply.status() == 201
  reply.text_at("id")
}

// `archive` is the archive's id, for that kind of account.
pub fn add_account(admin: TestClient, name: Str, kind: Str, archive: Str? = none) -> Reply {
  var body = json.object().put("name", name).put("password", "{name} password").put("kind", kind)
  if archive is some(id) { body = body.put("archive", id) }
  admin.post("/accounts", body.finish())
}

pub fn add_archive(staff: TestClient, name: Str) -> Text {
  created(staff.post("/archives", json.object().put("name", name).finish()))
}

pub fn hash_of(contents: Str) -> Text { codec.hex(sha256.sha256(contents)) }

// Returns an entry whose scan's bytes are `contents`.
pub fn entry(reference: Str, contents: Str) -> Entry {
  Entry { reference, title: "Archive's title", scan: hash_of(contents) }
}

pub fn span(first: Page, last: Page, volume: Str = "Vol 1") -> Pages {
  Pages { volume, first, last }
}

pub fn paged(
  reference: Str,
  contents: Str,
  first: Page,
  last: Page,
  volume: Str = "Vol 1",
) -> Entry {
  Entry { ..entry(reference, contents), pages: span(first, last, volume) }
}

pub fn restricted(take open: Entry, label: Name) -> Entry {
  Entry { ..open, restrictions: [label] }
}

// An office with one archive, which has sent the scans "a" to "f".
pub data Office { staff: TestClient, archive: Text }

pub fn open_office() -> Office {
  staff = signed_in("admin")
  for contents in ["a", "b", "c", "d", "e", "f"] { _ = staff.post("/scans", contents, :text) }
  Office { staff, archive: add_archive(staff, "Mission") }
}

pub fn Office.send(self, entries: [Entry]) -> Reply {
  body = json.object().put("label", "A box").put("entries", copy entries).finish()
  @staff.post("/archives/{@archive}/deliveries", body)
}

// Delivers these entries, expects each to have this outcome, and returns their items' ids.
pub fn Office.deliver(self, outcome: Str, entries: [Entry]) -> List<Text> {
  reply = @send(entries)
  expect reply.status() == 201
  for i in 0..entries.size { expect reply.text_at("entries.{i}.outcome") == outcome }
  List.filled_by(entries.size, i => reply.text_at("entries.{i}.item"))
}

// Uploads a scan that no other entry has, and returns an entry for it.
pub fn Office.scanned(self, reference: Str, volume: Str, first: Page, last: Page) -> Entry {
  contents = "{reference} {volume} {first} {last}"
  _ = @staff.post("/scans", contents, :text)
  paged(reference, contents, first, last, volume)
}

// Delivers one entry with a scan of its own, and returns its item's id.
pub fn Office.receive(
  self,
  outcome: Str,
  reference: Str,
  volume: Str,
  first: Page,
  last: Page,
) -> Text {
  @deliver(outcome, [@scanned(reference, volume, first, last)])[0]
}

pub fn Office.item(self, id: Str) -> Reply { @staff.get("/items/{id}") }

pub fn Office.restrict(self, id: Str, label: Str) {
  body = json.object().put("restriction", label).finish()
  expect @staff.post("/items/{id}/restrictions", body).status() == 200
}

pub fn Office.lift(self, id: Str, label: Str, guard: Str? = none) -> Reply {
  var body = json.object().put("restriction", label).put("reason", "The family agreed")
  if guard is some(item) { body = body.put("guard", item) }
  @staff.post("/items/{id}/lifts", body.finish())
}

// Returns an item's restrictions, sorted and joined by commas.
pub fn Office.restrictions(self, id: Str) -> Text {
  item = @item(id)
  List
    .filled_by(item.int_at("restrictions.size"), i => item.text_at("restrictions.{i}"))
    .sorted()
    .join(",")
}

// Adds a name, which is about one page if that's given, and returns its id.
pub fn Office.describe(self, id: Str, text: Str, page: Page? = none) -> Text {
  created(@staff.post("/items/{id}/descriptions", name_body(text, page)))
}

pub fn Office.add_wording(self, id: Str, wording: Wording) -> Text {
  created(@staff.post("/items/{id}/descriptions", json.encode(wording)))
}

fn name_body(text: Str, page: Page?) -> Text {
  json.encode(Wording { kind: :name, text, pages: page.map(n => PageRange { first: n, last: n }) })
}

// Returns the new wording's id.
pub fn Office.reword(self, id: Str, description: Str, text: Str, page: Page? = none) -> Text {
  reply = @staff.put("/items/{id}/descriptions/{description}", name_body(text, page))
  expect reply.status() == 200
  reply.text_at("id")
}

pub fn Office.remove(self, id: Str, description: Str) {
  expect @staff.delete("/items/{id}/descriptions/{description}").status() == 204
}

// Returns the texts of an item's descriptions, joined by commas.
pub fn Office.wording(self, id: Str) -> Text {
  item = @item(id)
  List
    .filled_by(item.int_at("descriptions.size"), i => item.text_at("descriptions.{i}.text"))
    .join(",")
}

// Returns the descriptions in an item or a catalog record, each with the pages that it gives.
pub fn notes_in(record: Reply) -> Text {
  shown = json.decode<List<ShownWording>>(record.json_at("descriptions")) catch e { panic("{e}") }
  shown
    .map(each => match each.pages {
      some(range) => "{each.text} {range.volume}:{range.first}-{range.last}"
      none => each.text
    })
    .join(", ")
}

data ShownWording is Json { text: Text, pages: Pages? }

pub fn Office.notes(self, id: Str) -> Text { notes_in(@item(id)) }

pub fn Office.add_collection(self, title: Str) -> Text {
  created(@staff.post("/collections", json.object().put("title", title).finish()))
}

pub fn Office.place(self, id: Str, collection: Str, position: Int) {
  body = json.object().put("position", position).finish()
  expect @staff.put("/items/{id}/places/{collection}", body).status() == 200
}

pub fn ids_in(listing: Reply) -> List<Text> {
  List.filled_by(listing.int_at("results.size"), i => listing.text_at("results.{i}.id"))
}

pub fn Office.arranged(self, collection: Str) -> List<Text> {
  ids_in(@staff.get("/collections/{collection}/items"))
}

pub fn Office.link(self, id: Str, earlier: [Text], replacing: Str = "by_pages") -> Reply {
  body = json.object().put("earlier", copy earlier).put("replacing", replacing).finish()
  @staff.post("/items/{id}/continues", body)
}

pub fn run(earlier: Str, first: Int, last: Int, at: Int) -> GivenRun {
  GivenRun { earlier, first, last, at }
}

// Unless `earlier` is given, this names just the items that have runs.
pub fn Office.link_runs(
  self,
  id: Str,
  given: [GivenRun],
  replacing: Str = "by_pages",
  earlier: List<Text>? = none,
) -> Reply {
  body = json.object()
    .put("earlier", earlier else Set.of(given.map(each => each.earlier)).keys())
    .put("replacing", replacing)
    .put("runs", copy given)
  @staff.post("/items/{id}/continues", body.finish())
}

pub fn Office.answer(self, id: Str, given: [GivenRun], replacing: Str = "by_pages") {
  expect @link_runs(id, given, replacing).status() == 200
}

pub fn Office.unlink(self, id: Str, earlier: Str) {
  expect @staff.delete("/items/{id}/continues/{earlier}").status() == 204
}

pub fn Office.status(self, id: Str) -> Text { @item(id).text_at("status") }

pub fn Office.add_reader(self, name: Str, clearances: List<Name>) -> TestClient {
  id = created(add_account(@staff, name, "reader"))
  body = json.object().put("clearances", clearances).finish()
  expect @staff.put("/accounts/{id}/clearances", body).status() == 204
  signed_in(name)
}

// An office with a collection, and a reader who has no clearance.
pub data Library { desk: Office, collection: Text, reader: TestClient }

pub fn open_library() -> Library {
  desk = open_office()
  Library { desk, collection: desk.add_collection("Fishing"), reader: desk.add_reader("rae", []) }
}

// Delivers these entries as new items, and places each.
pub fn Library.shelve(self, entries: [Entry]) -> List<Text> {
  ids = @desk.deliver("new", entries)
  for id in ids { @desk.place(id, @collection, 1) }
  ids
}

fn Library.shows(self, id: Str, status: Int) -> Bool {
  @reader.get("/catalog/{id}").status() == status
    and @reader.get("/catalog/{id}/scan").status() == status
    and ids_in(@reader.get("/collections/{@collection}/items")).has(id) == (status == 200)
}

pub fn Library.is_open(self, id: Str) -> Bool { @shows(id, 200) }
pub fn Library.is_closed(self, id: Str) -> Bool { @shows(id, 404) }

// Returns each of an item's guards, as the reference of the item that it's from and a restriction.
pub fn Library.guards(self, id: Str) -> List<Text> {
  item = @desk.item(id)
  List.filled_by(item.int_at("guarded_by.size"), i => {
    source = @desk.item(item.text_at("guarded_by.{i}.item"))
    "{source.text_at("delivered.reference")} {item.text_at("guarded_by.{i}.restriction")}"
  })
}

// Returns a client who works at the office's archive.
pub fn Office.add_archivist(self, name: Str) -> TestClient {
  _ = created(add_account(@staff, name, "archive", @archive))
  signed_in(name)
}

// Prepares a list of one correction.
pub fn Office.choose(self, item: Str, description: Str, despite: List<Name> = []) -> Reply {
  choices: List<Choice> = [Choice { item, description, despite }]
  @staff.post("/archives/{@archive}/lists", json.object().put("choices", choices).finish())
}

pub fn Office.send_list(self, id: Str) -> Reply { @staff.post("/lists/{id}/send", "") }

// The community's own titles, names and notes.
import error
import json { Json }
import server/http { Created, Reply, Request, Response, Staff }
import server/saved_state { Tx }
import server/verbs { Verbs }
import ./items { DescriptionView }
import ./lineage
import ./losses { Wordings }
import ./pages { Page, Pages }
import ./state { Description, DescriptionKind, Stamp, State, database }
import ./words { Prose }

pub fn add_routes(edit router: http.Router<Text>) {
  router.write("POST /items/:id/descriptions", add)
  router.write("PUT /items/:id/descriptions/:description", replace_wording)
  router.write("DELETE /items/:id/descriptions/:description", delete)
  router.read("GET /descriptions/:id", show)
}

pub data PageRange { first: Page, last: Page } where first <= last

pub data Wording {
  kind: DescriptionKind,
  text: Prose,
  corrects: Prose? = none,
  pages: PageRange? = none,
}

pub Wording is Json

fn pages_in_item(item_pages: Pages?, wanted: PageRange) -> Pages {
  whole = item_pages else fail error.bad_request("The item has no page numbers.", code: "bad_pages")
  error.check(
    whole.first <= wanted.first and wanted.last <= whole.last,
    "The item has only pages {whole.first} to {whole.last}.",
    code: "bad_pages",
  )
  Pages { volume: whole.volume, first: wanted.first, last: wanted.last }
}

// Saves the wording without giving it to any item, and returns its id.
fn save(edit state: State, edit tx: Tx, id: Str, wording: Wording, rewords: Text?) -> Text {
  item = error.found(state.items.get(id))
  var about: Pages? = none
  if wording.pages is some(wanted) { about = pages_in_item(item.entry.pages, wanted) }
  saved = tx.new_id()
  state.descriptions.insert(saved, Description {
    kind: wording.kind,
    text: wording.text,
    corrects: wording.corrects,
    pages: about,
    rewords,
    written: Stamp(tx),
    has_losses_kept: true,
  })

  saved
}

// Returns the new description's id.
pub fn describe(edit state: State, edit tx: Tx, id: Str, wording: Wording) -> Text {
  description = save(edit state, edit tx, id, wording, none)
  lineage.add_descriptions(edit state, id, [description])
  description
}

fn require_description(state: State, id: Str, description: Str) {
  if not error.found(state.locals.get(id)).descriptions.has(description) {
    fail error.not_found("The item has no such description. Someone may have reworded it.")
  }
}

// The new wording gets a new id, so that of two people who reword the same text, the second is
// refused and doesn't overwrite the first.
pub fn reword(edit state: State, edit tx: Tx, id: Str, description: Str, wording: Wording) -> Text {
  require_description(state, id, description)
  reworded = save(edit state, edit tx, id, wording, description)
  lineage.reword(edit state, id, description, reworded)
  reworded
}

pub fn remove(edit state: State, id: Str, description: Str) {
  claim lineage.loosens_nothing(old state, state)

  require_description(state, id, description)
  wordings = Wordings(state, description)
  for each in lineage.with_later_versions(state, id) {
    if not wordings.is_on(state, each) { continue }
    state.edit_local(each, local => local.descriptions.retain(held => held != description))
    wordings.record(edit state, each, :taken_off)
  }
}

fn add(staff: Staff<Text>, request: Request, id: Str, wording: Wording) -> Response {
  database.write(request, staff, (state, tx) => {
    description = describe(edit state, edit tx, id, wording)
    Created(items.description_view(state, description)).respond()
  })
}

fn replace_wording(
  staff: Staff<Text>,
  request: Request,
  id: Str,
  description: Str,
  wording: Wording,
) -> Response {
  database.write(request, staff, (state, tx) => {
    reworded = reword(edit state, edit tx, id, description, wording)
    http.json_of(200, items.description_view(state, reworded))
  })
}

fn delete(staff: Staff<Text>, request: Request, id: Str, description: Str) -> Response {
  database.write(request, staff, (state, _) => {
    remove(edit state, id, description)
    http.empty(204)
  })
}

// This also finds wording that has since been reworded or removed.
fn show(_: Staff<Text>, request: Request, id: Str) -> DescriptionView {
  database.read(request, state => {
    if not state.descriptions.has(id) { fail error.not_found() }
    items.description_view(state, id)
  })
}

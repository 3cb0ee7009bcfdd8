// What outside archives see: the lists of corrections that have been sent to them. These routes
// read no table but `letters`, apart from finding out who is asking.
import csv
import error
import json { Json }
import server/http { Request, Response, SignedIn, Staff }
import server/sheets
import server/verbs { Verbs }
import ./access
import ./paging { Listing, Wanted }
import ./state { Correction, Letter, State, database }

pub fn add_routes(edit router: http.Router<Text>) {
  router.read("GET /corrections", list)
  router.read("GET /corrections/:id", show)
  router.read("GET /corrections/:id/csv", download)
  router.read("GET /lists/:id/csv", download_for_staff)
}

data Summary is Json { id: Text, sent_at: Moment, count: Int }
data LetterView is Json { id: Text, sent_at: Moment, corrections: List<Correction> }

fn list(caller: SignedIn<Text>, request: Request, wanted: Wanted) -> Listing<Summary> {
  database.read(request, state => {
    rows = state.letters.all().under(access.archive_of(state, caller))
    paging.listing(rows.page(wanted.from, wanted.limit, ((_, id), letter) => {
      Summary { id, sent_at: letter.sent_at, count: letter.corrections.size }
    }))
  })
}

// A draft, or another archive's list, gets the same 404 as one that doesn't exist.
fn own_letter(state: State, caller: SignedIn<Text>, id: Str) -> Letter {
  error.found(state.letters.get((access.archive_of(state, caller), id)))
}

fn show(caller: SignedIn<Text>, request: Request, id: Str) -> LetterView {
  letter = database.read(request, state => own_letter(state, caller, id))
  LetterView { id, sent_at: letter.sent_at, corrections: letter.corrections }
}

fn spreadsheet(letter: Letter) -> Response {
  var sheet =
    csv.Writer.for_people(',', [:words, :words, :general, :general, :general, :words, :words])
  sheet.write_row([
    "reference", "volume", "first page", "last page", "kind", "archive's words", "correction",
  ])
  for correction in letter.corrections {
    sheet.write_cell(correction.reference)
    if correction.pages is some(range) {
      for cell in ["{range.volume}", "{range.first}", "{range.last}"] { sheet.write_cell(cell) }
    } else {
      for _ in 0..3 { sheet.write_cell("") }
    }

    sheet.write_cell(correction.kind.name)
    sheet.write_cell(if correction.corrects is some(words) { words[..] } else { "" })
    sheet.write_cell(correction.text)
    sheet.end_row()
  }

  sheets.download("corrections.csv", sheet)
}

fn download(caller: SignedIn<Text>, request: Request, id: Str) -> Response {
  database.read(request, state => spreadsheet(own_letter(state, caller, id)))
}

// This is for an archive that has no account. A draft has no spreadsheet, since it has yet to pass
// the checks of sending.
fn download_for_staff(_: Staff<Text>, request: Request, id: Str) -> Response {
  database.read(request, state => {
    archive = error.found(state.lists.get(id)).archive
    spreadsheet(error.found(state.letters.get((archive, id))))
  })
}

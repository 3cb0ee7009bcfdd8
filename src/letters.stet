// What outside archives see: the lists of corrections that have been sent to them. These routes
// read no table but `letters`, apart from finding out who is asking.
import csv
import error
import json { Json }
import server/http { Request, Response, SignedIn, Staff }
import server/sheets
import server/store
import server/verbs { Verbs }
import ./access
import ./paging { Listing, Wanted }
import ./state { Correction, Letter, State, database }

pub fn add_routes(edit router: http.Router<Text>) {
  router.read("GET /corrections", list)
  router.read("GET /corrections/:id", show)
  router.read("GET /corrections/:id/csv", download)
  router.read("GET /lists/:id/csv", download_for_staff)
}

data Summary is Json { id: Text, sent_at: Moment, count: Int }
data LetterView is Json { id: Text, sent_at: Moment, corrections: List<Correction> }

// All that an archive can ask for. Add a case for each new route, so that privacy.stet covers it.
pub type Asked = list(Wanted) | letter(Text) | sheet(Text)

fn list(caller: SignedIn<Text>, request: Request, wanted: Wanted) -> Response {
  database.read(request, state => reply(state, caller, :list(wanted)))
}

fn show(caller: SignedIn<Text>, request: Request, id: Str) -> Response {
  database.read(request, state => reply(state, caller, :letter(id)))
}

fn download(caller: SignedIn<Text>, request: Request, id: Str) -> Response {
  database.read(request, state => reply(state, caller, :sheet(id)))
}

pub fn reply(state: State, caller: SignedIn<Text>, asked: Asked) -> Response {
  archive = access.archive_of(state, caller)
  match asked {
    :list(wanted) => http.json_of(200, summaries(state.letters, archive, wanted))
    :letter(id) => {
      letter = own_letter(state.letters, archive, id)
      http.json_of(200, LetterView { id, sent_at: letter.sent_at, corrections: letter.corrections })
    }
    :sheet(id) => spreadsheet(own_letter(state.letters, archive, id))
  }
}

type Letters = store.Table<(Text, Text), Letter>

fn summaries(letters: Letters, archive: Str, wanted: Wanted) -> Listing<Summary> {
  claim every summary in result.results {
    letters.row((archive, summary.id)) is some(letter)
      and summary.sent_at == letter.sent_at
      and summary.count == letter.corrections.size
  }

  paging.listing(letters.all().under(archive).page(wanted.from, wanted.limit, ((_, id), letter) => {
    Summary { id, sent_at: letter.sent_at, count: letter.corrections.size }
  }))
}

// A draft, or another archive's list, gets the same 404 as one that doesn't exist.
fn own_letter(letters: Letters, archive: Str, id: Str) -> Letter {
  error.found(letters.get((archive, id)))
}

fn spreadsheet(letter: Letter) -> Response {
  var sheet =
    csv.Writer.for_people(',', [:words, :words, :general, :general, :general, :words, :words])
  sheet.write_row([
    "reference", "volume", "first page", "last page", "kind", "archive's words", "correction",
  ])
  for correction in letter.corrections {
    sheet.write_cell(correction.reference)
    if correction.pages is some(range) {
      for cell in ["{range.volume}", "{range.first}", "{range.last}"] { sheet.write_cell(cell) }
    } else {
      for _ in 0..3 { sheet.write_cell("") }
    }

    sheet.write_cell(correction.kind.name)
    sheet.write_cell(if correction.corrects is some(words) { words[..] } else { "" })
    sheet.write_cell(correction.text)
    sheet.end_row()
  }

  sheets.download("corrections.csv", sheet)
}

// This is for an archive that has no account. A draft has no spreadsheet, since it has yet to pass
// the checks of sending.
fn download_for_staff(_: Staff<Text>, request: Request, id: Str) -> Response {
  database.read(request, state => {
    archive = error.found(state.lists.get(id)).archive
    spreadsheet(error.found(state.letters.get((archive, id))))
  })
}

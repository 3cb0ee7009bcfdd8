// Deliveries. Staff upload an archive's scans, and then send its list of entries.
import error
import json { Json }
import server/http { Created, Reply, Request, Response, Staff }
import server/saved_state { Tx }
import server/verbs { Verbs }
import ./candidates
import ./local { Local }
import ./paging { Listing, Wanted }
import ./state { Candidate, Delivery, Entry, Item, Question, Receipt, Stamp, State, database }
import ./words { Title }

pub fn add_routes(edit router: http.Router<Text>) {
  router.with(http.Options { max_body: 16 << 20, cpu: 2s }, group => {
    group.write("POST /archives/:id/deliveries", add)
  })

  router.read("GET /archives/:id/deliveries", list)
  router.read("GET /deliveries/:id", show)
}

// A delivery is saved as one change, which other writers wait for.
type Entries = List<Entry> where 1 <= it.size <= 1_000, "must have 1 to 1,000 entries"

pub data Manifest { label: Title, entries: Entries }
pub Manifest is Json

fn check_entries(state: State, entries: [Entry]) {
  var references = Set<Text>()
  for index, entry in entries {
    error.check(
      state.scans.has(entry.scan),
      "The scan of entries[{index}] hasn't been uploaded.",
      code: "unknown_scan",
    )

    key = words.reference_key(entry.reference)
    error.check(
      not references.has(key),
      "The reference of entries[{index}] is used twice.",
      code: "repeated_reference",
    )
    references.add(key)
  }
}

// Returns the item that this very entry has made already, unless it has been replaced.
fn unchanged_item(state: State, archive: Str, entry: Entry) -> Text? {
  key = (archive, words.reference_key(entry.reference))
  for row in state.items.all_with_key(it => it.reference, key) {
    item = row.value()
    if item.entry == entry and item.status is not :replaced { return row.key() }
  }

  none
}

// Saves a delivery, and returns its id.
pub fn receive(edit state: State, edit tx: Tx, archive: Str, manifest: Manifest) -> Text {
  _ = error.found(state.archives.get(archive))
  check_entries(state, manifest.entries)

  // Entries are compared with what was here before, and not with each other.
  doubts = manifest.entries.map(entry => candidates.find(state, archive, entry))

  delivery = tx.new_id()
  var receipts = List<Receipt>()
  for index, entry in manifest.entries {
    if unchanged_item(state, archive, entry) is some(item) {
      receipts.push(Receipt { reference: entry.reference, item, outcome: :unchanged })
      continue
    }

    item = tx.new_id()
    is_doubtful = not doubts[index].is_empty()
    state.items.insert(item, Item {
      archive,
      delivery,
      entry,
      status: if is_doubtful { :waiting } else { :current },
    })

    if is_doubtful {
      state.questions.insert(item, Question { candidates: doubts[index] })
    }

    var local = Local {}
    local.restrict(entry.restrictions)
    state.locals.insert(item, local)
    receipts.push(Receipt {
      reference: entry.reference,
      item,
      outcome: if is_doubtful { :doubtful } else { :new },
    })
  }

  state.deliveries.insert(delivery, Delivery {
    archive,
    label: manifest.label,
    entered: Stamp(tx),
    receipts,
  })

  delivery
}

data DeliveryView is Json {
  id: Text,
  archive: Text,
  label: Text,
  entered: Stamp,
  entries: List<Receipt>?,  // left out of lists
}

fn summary(id: Str, delivery: Delivery) -> DeliveryView {
  DeliveryView {
    id,
    archive: delivery.archive,
    label: delivery.label,
    entered: delivery.entered,
    entries: none,
  }
}

fn view(state: State, id: Str) -> DeliveryView {
  delivery = error.found(state.deliveries.get(id))
  DeliveryView { ..summary(id, delivery), entries: delivery.receipts }
}

fn add(staff: Staff<Text>, request: Request, id: Str, manifest: Manifest) -> Response {
  database.write(request, staff, (state, tx) => {
    delivery = receive(edit state, edit tx, id, manifest)
    Created(view(state, delivery)).respond()
  })
}

fn show(_: Staff<Text>, request: Request, id: Str) -> DeliveryView {
  database.read(request, state => view(state, id))
}

fn list(_: Staff<Text>, request: Request, id: Str, wanted: Wanted) -> Listing<DeliveryView> {
  database.read(request, state => {
    _ = error.found(state.archives.get(id))
    rows = state.deliveries.all_with_key(it => it.archive, id)
    paging.listing(rows.page(wanted.from, wanted.limit, summary))
  })
}

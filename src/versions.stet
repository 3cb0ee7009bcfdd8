// What claims mean by an item's later versions, and lemmas about them. None of this runs.
part of lineage

pub type Links = store.Table<(Text, Text), Link, store.InMemory, LinkIndexes>

// Whether a chain of at most `steps` links leads from one item to another.
spec fn leads_to(links: Links, id: Str, other: Str, steps: Int) -> Bool {
  decreases steps

  if other == id { return true }
  if steps <= 0 { return false }
  any between: Text {
    links.row((between, other)) is not none and leads_to(links, id, between, steps - 1)
  }
}

spec data Steps { count: Int }

// Whether `other` is the item `id`, or a later version of it by any number of links.
pub spec fn is_version(links: Links, id: Str, other: Str) -> Bool {
  opaque

  any steps: Steps { leads_to(links, id, other, steps.count) }
}

// Whether runs lead to the item, or to one of its earlier versions.
pub spec fn has_runs_behind(links: Links, id: Str) -> Bool {
  opaque

  any key: (Text, Text) {
    links.row(key) is some(link) and link.runs.size > 0 and is_version(links, key.1, id)
  }
}

pub proof fn runs_lead_on(links: Links, earlier: Text, id: Text) {
  require links.row((earlier, id)) is some(link)
    and (link.runs.size > 0 or has_runs_behind(links, earlier))
  claim has_runs_behind(links, id)

  prove every other: Text {
    if is_version(links, other, earlier) { is_version(links, other, id) }
  } by {
    if is_version(links, other, earlier) { one_link_further(links, other, earlier, id) }
  }
}

spec fn has_heirs_of(links: Links, id: Str, ids: Set<Text>) -> Bool {
  every later: Text {
    if links.row((id, later)) is not none { ids.has(later) }
  }
}

// Whether each link from one of these items leads to another of them.
spec fn is_closed(links: Links, ids: [Text]) -> Bool {
  every key: (Text, Text) {
    if links.row(key) is not none and ids.has(key.0) { ids.has(key.1) }
  }
}

proof fn chain_stays_inside(links: Links, ids: [Text], id: Str, other: Str, steps: Int) {
  require is_closed(links, ids), ids.has(id)
  claim if leads_to(links, id, other, steps) { ids.has(other) }
  decreases steps

  if steps > 0 {
    prove every between: Text {
      if leads_to(links, id, between, steps - 1) { ids.has(between) }
    } by {
      chain_stays_inside(links, ids, id, between, steps - 1)
    }
  }
}

proof fn versions_stay_inside(links: Links, ids: [Text], id: Str) {
  require is_closed(links, ids), ids.has(id)
  claim every other: Text {
    if is_version(links, id, other) { ids.has(other) }
  } by {
    prove every steps: Steps {
      if leads_to(links, id, other, steps.count) { ids.has(other) }
    } by {
      chain_stays_inside(links, ids, id, other, steps.count)
    }
  }
}

proof fn found_in(links: Links, id: Str, other: Str, steps: Steps) {
  require leads_to(links, id, other, steps.count)
  claim is_version(links, id, other)
}

proof fn one_link_further(links: Links, id: Text, between: Text, other: Text) {
  require is_version(links, id, between), links.row((between, other)) is not none
  claim is_version(links, id, other)

  prove every steps: Steps {
    if leads_to(links, id, between, steps.count) { is_version(links, id, other) }
  } by {
    found_in(links, id, other, Steps { count: max(steps.count, 0) + 1 })
  }
}

proof fn chain_needs_no_new_link(before: Links, after: Links, id: Str, other: Str, steps: Int) {
  require every key: (Text, Text) { key.1 == id or after.row(key) == before.row(key) }
  claim if leads_to(after, id, other, steps) { leads_to(before, id, other, steps) }
  decreases steps

  if steps > 0 {
    prove every between: Text {
      if leads_to(after, id, between, steps - 1) { leads_to(before, id, between, steps - 1) }
    } by {
      chain_needs_no_new_link(before, after, id, between, steps - 1)
    }
  }
}

// Linking an item to earlier ones gives it no more later versions.
pub proof fn gains_no_versions(before: Links, after: Links, id: Str) {
  require every key: (Text, Text) { key.1 == id or after.row(key) == before.row(key) }
  claim every other: Text {
    if is_version(after, id, other) { is_version(before, id, other) }
  } by {
    prove every steps: Steps {
      if leads_to(after, id, other, steps.count) { is_version(before, id, other) }
    } by {
      chain_needs_no_new_link(before, after, id, other, steps.count)
    }
  }
}

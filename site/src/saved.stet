// What's kept in the browser, and how it's read back.
import json { Json }
import ./rules/home { Home }
import ./rules/tastes { Hamster }
import ./rules/week { Stars }

// A part of a save that couldn't be read.
pub type Loss = home(Hamster) | other

pub data Saved {
  hamster: Hamster = :biscuit,
  homes: Map<Hamster, Home> = Map(),
  // The fewest nights that it has taken to agree with each hamster.
  records: Map<Hamster, Size> = Map(),
  // The most stars that each has earned in a finished week.
  best_weeks: Map<Hamster, Stars> = Map(),
  losses: Set<Loss> = Set(),
}

pub Saved is Json {
  is_saved = true
  skip losses
}

// It's new if she has none yet.
pub fn Saved.visited_home(self) -> Home {
  claim result.hamster == @hamster
  claim if @homes.get(@hamster) is some(kept) and kept.hamster == @hamster {
    identical(result, kept)
  }

  // `read_save` lets no home through under another's name. That's only tested, so the claim needs
  // this check too.
  if @homes.get(@hamster) is some(kept) and kept.hamster == @hamster { return kept }
  Home(@hamster)
}

// Any change to a home may be the one that earns a record.
pub fn Saved.keep(edit self, changed: Home) {
  @homes[changed.hamster] = changed
  if changed.is_agreed() {
    edit record = @records.get_or_insert(changed.hamster, changed.nights)
    record = min(record, changed.nights)
  }

  if changed.week is some(week) and week.is_over() {
    edit best = @best_weeks.get_or_insert(changed.hamster, week.stars())
    best = max(best, week.stars())
  }
}

// It's none if the text isn't a JSON object.
pub fn read_save(text: Str) -> Saved? {
  whole = json.try_decode<Saved>(text) else return rescue(text)
  if whole.homes.all((name, kept) => kept.hamster == name) { whole } else { rescue(text) }
}

// Reads each home and each record by itself, so that damage to one costs no other.
fn rescue(text: Str) -> Saved? {
  // A name that's repeated, or a value that's too deep, only spoils the part that it's in.
  options = json.Options { allow_duplicates: true, keep_deeper_raw: true }
  doc = json.parse_with(text, options) catch _ { return none }
  if doc.root().as_object() is none { return none }

  var found = Saved {}
  if doc.root().get("hamster") is some(name) {
    if decoded<Hamster>(name) is some(visited) {
      found.hamster = visited
    } else {
      found.losses.add(:other)
    }
  }

  found.read_homes(doc.at("homes"))
  found.records = found.read_records<Size>(doc.at("records"))
  found.best_weeks = found.read_records<Stars>(doc.at("best_weeks"))
  found
}

fn Saved.read_homes(edit self, list: json.Node) {
  var damaged = List<json.Node>()
  for entry in @entries(list) {
    match decoded<(Hamster, Home)>(entry) {
      some((name, kept)) if kept.hamster == name and not @homes.has(name) => @homes[name] = kept
      else => damaged.push(entry)
    }
  }

  // An entry names its hamster twice, and either name may be what was damaged.
  for entry in damaged {
    names = [entry.item(0), entry.item(1).at("hamster")].filter_map(name => decoded<Hamster>(name))
    owner = names.first_where(name => not @homes.has(name))
    @losses.add(if owner is some(hamster) { :home(hamster) } else { :other })
  }
}

fn Saved.read_records<T: Json + Owned + Copy>(edit self, list: json.Node) -> Map<Hamster, T> {
  var found = Map<Hamster, T>()
  for entry in @entries(list) {
    match decoded<(Hamster, T)>(entry) {
      some((name, record)) if not found.has(name) => found[name] = record
      else => @losses.add(:other)
    }
  }

  found
}

// A Map is saved as a list of pairs.
fn Saved.entries(edit self, list: json.Node) -> List<json.Node> {
  if list.as_list() is some(items) { return items.list() }
  if list.has_value() { @losses.add(:other) }
  []
}

fn decoded<T: Json + Owned>(value: json.Node) -> T? {
  value.decode<T>() catch _ { none }
}

pub fn Loss.explain(self) -> Text {
  match self {
    :home(hamster) => "{hamster.title}'s home couldn't be read, so she's starting afresh."
    :other => "Part of your saved game couldn't be read. The rest has been kept."
  }
}

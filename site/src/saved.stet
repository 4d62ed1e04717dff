// What's kept in the browser, and how it's read back.
import json { Json }
import ./rules/home { Home }
import ./rules/tastes { Hamster }

// `records` has the fewest nights that it has taken to agree with each hamster.
pub data Saved is Json {
  hamster: Hamster = :biscuit,
  homes: Map<Hamster, Home> = Map(),
  records: Map<Hamster, Size> = Map(),
}

pub fn read_save(text: Str) -> Saved? { json.try_decode<Saved>(text) }

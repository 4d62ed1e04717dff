// The game as it's kept in this browser: a home for each hamster, and whose is open.
import json { Json }
import storage
import ./rules/home { Home }
import ./rules/night { Night }
import ./rules/tastes { Hamster }

data Saved is Json { hamster: Hamster = :biscuit, homes: Map<Hamster, Home> = Map() }

live saved = storage.slot("floor-plan", Saved {})

pub live hamster = @saved.value.hamster
pub live current = @saved.value.homes.get(@hamster) else Home(@hamster)

live last_evening = @current.last_night?.evening
pub live last_night = @last_evening.map(evening => Night(evening))

fn save(changed: Home) { @saved.change(it => it.homes[changed.hamster] = changed) }

pub fn lights_out() {
  var changed = copy @current
  changed.lights_out()
  save(changed)
}

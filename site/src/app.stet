import ./picture/habitat { Habitat }
import ./picture/layout
import ./picture/scenery { Scenery }
import ./rules/home { Home }

var current = Home(:biscuit)

view Page() {
  <main>
    <h1>"The Hamster's Floor Plan"</h1>
    <svg viewBox="0 0 {layout.width} {layout.height}" role="img" aria-label="The home">
      <Scenery/>
      <Habitat built={@current.plan}/>
    </svg>
  </main>
}

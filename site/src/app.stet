import ./picture/scenery { Scenery }
import ./picture/stickers { Stickers }
import ./picture/streets { Bridges }
import ./rules/greenery
import ./rules/mat
import ./rules/sample
import ./rules/town { Town }

live shown = Town(sample.villages)

view Page() {
  <main>
    <Stickers/>
    <svg viewBox="0 0 {mat.width} {mat.height}" role="img" aria-label="Play mat">
      <Scenery town={@shown} plants={greenery.plant(@shown)}/>
      <Bridges network={@shown.network}/>
    </svg>
  </main>
}

import ./play
import ./stage { Stage }

view Page() {
  <div class="diner light">
    <header class="sign"><h1>"Do Not " <em>"Shake"</em></h1></header>
    <main>
      <Stage/>
      <p role="status">{play.game.tilts.size.with_noun("tilt", "tilts")}</p>
    </main>
  </div>
}

// Dice in a Frozen Second. The rules are in rules/, the canvas's drawing is in picture/, and
// game.stet joins them to the views.
import ./keys
import ./views/controls { Controls }
import ./views/moments { Moments }
import ./views/orders { Orders }
import ./views/stage { Stage }

view Page() {
  <main class="dark" on.keydown={keys.press(event)}>
    <header><h1>"Dice in a " <em>"Frozen Second"</em></h1></header>
    <Stage/>
    <aside>
      <Moments/>
      <Orders/>
      <Controls/>
    </aside>
  </main>
}

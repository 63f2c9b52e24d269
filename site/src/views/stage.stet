// The canvas. Time is usually frozen, so it's only painted when something has changed.
import browser
import ../game
import ../picture/painter { brush_for, paint }
import ./words

pub view Stage() {
  var canvas: HTMLCanvasElement? = none
  var resizes = 0

  task repaint {
    restart on game.picture, @resizes

    brush = brush_for(@canvas else return) else return
    paint(brush, game.picture, game.scene, game.servings)
  }

  <div class="stage">
    <canvas
      role="img"
      aria-label="The restaurant"
      aria-describedby="scene"
      on.mount={
        @canvas = element
        ResizeObserver(_ => @resizes += 1).observe(element)
      }
    ></canvas>
    <ul id="scene" class="sr-only">
      for i, line in words.describe(game.scene) key i { <li>{line}</li> }
    </ul>
  </div>
}

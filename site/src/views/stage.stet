// The canvas. Time is usually frozen, so it's only painted when something has changed.
import browser
import ../game
import ../looking
import ../picture/painter { brush_for, paint }
import ../pointer
import ./words

pub view Stage() {
  var canvas: HTMLCanvasElement? = none
  var resizes = 0

  task repaint {
    restart on game.picture, game.freeze, pointer.preview, looking.is_open, @resizes

    brush = brush_for(@canvas else return) else return
    paint(brush, game.picture, game.freeze, pointer.preview, is_past: looking.is_open)
  }

  // All that a click does here can also be done with the move buttons, or the arrow keys.
  <div
    class="stage"
    role="presentation"
    on.pointermove={pointer.hover(event)}
    on.pointerleave={pointer.leave()}
    on.click={pointer.click(event)}
  >
    <canvas
      role="img"
      aria-label="The restaurant"
      aria-describedby="scene"
      class.aiming={pointer.is_aiming}
      on.mount={
        @canvas = element
        ResizeObserver(_ => @resizes += 1).observe(element)
      }
    ></canvas>
    <ul id="scene" class="sr-only">
      for i, line in words.describe(game.scene) key i { <li>{line}</li> }
    </ul>
  </div>
}

// The canvas. Time is usually frozen, so it's only painted when something has changed.
import browser
import ../looking
import ../picture/painter { brush_for, paint }
import ../pointer
import ../rules/floor { Tile }
import ../rules/scene { Scene, letter }
import ../shown

pub view Stage() {
  var canvas: HTMLCanvasElement? = none
  var resizes = 0

  task repaint {
    restart on shown.picture, shown.freeze, pointer.preview, looking.is_open, @resizes

    brush = brush_for(@canvas else return) else return
    paint(brush, shown.picture, shown.freeze, pointer.preview, is_past: looking.is_open)
  }

  // All that a click does here can also be done with the move buttons, or the arrow keys.
  <div
    class="stage"
    role="presentation"
    on.pointermove={pointer.hover(event)}
    on.pointerleave={pointer.leave()}
    on.click={pointer.click(event)}
  >
    <canvas
      role="img"
      aria-label="The restaurant"
      aria-describedby="scene"
      class.aiming={pointer.is_aiming}
      on.mount={
        @canvas = element
        ResizeObserver(_ => @resizes += 1).observe(element)
      }
    ></canvas>
    <ul id="scene" class="sr-only">
      for i, line in describe(shown.scene) key i { <li>{line}</li> }
    </ul>
  </div>
}

// What the canvas shows, for someone who can't see it.
fn describe(scene: Scene) -> List<Text> {
  var lines: List<Text> = ["The waiter is at {place(scene.waiter)}."]
  for i, hanging in scene.dice {
    faces = "{hanging.die.top} on top, {hanging.die.south} south, {hanging.die.east} east"
    lines.push("{hanging.party.title} die {letter(i)} is at {place(hanging.tile)}: {faces}.")
  }

  lines
}

fn place(tile: Tile) -> Text { "column {tile.x + 1}, row {tile.y + 1}" }

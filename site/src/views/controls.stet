// The buttons that play the game.
import icons { Icon }
import ../game
import ../pointer
import ../rules/floor { Direction }
import ../rules/scene { letter }
import ./face { FaceIcon }

// The four moves are laid out as they point on the screen.
const pad_order: List<Direction> = [:west, :north, :south, :east]

pub view Controls() {
  <div class="pad" role="group" aria-label="Moves">
    for move in pad_order { <MoveButton move={move}/> }
  </div>
  <div class="tools">
    <button disabled={not game.can_undo} on.click={game.undo()}>
      <Icon name={icons.undo_2}/>"Undo"
    </button>
    <button disabled={not game.can_undo} on.click={game.rewind()}>
      <Icon name={icons.rewind}/>"Rewind"
    </button>
  </div>
  <MainButton/>
}

// This stays one button, and is never truly disabled, so that it keeps the keyboard's focus from
// one course to the next. It does nothing while the dice are moving, so a double click is harmless.
view MainButton() {
  <button
    class="primary"
    aria-disabled={game.phase is :flying | :falling}
    on.click={if game.tonight.has_landed { game.next_course() } else { game.resume_time() }}
  >
    if game.phase == :landed {
      "Next course"
      <Icon name={icons.arrow_right}/>
    } else {
      <Icon name={icons.play}/>
      "Resume time"
    }
  </button>
}

// It says what the move will do, and for a turn it shows the face that will come up.
view MoveButton(move: Direction) {
  live ahead = game.scene.waiter.toward(move)
  live pushed = game.scene.pushed_by(move)
  live verb = if @pushed is some(i) { "Tip {letter(i)}" } else { "Step" }

  <button
    class="go-{move.name}"
    aria-label="{@verb} {move.name}"
    disabled={@ahead is none or not game.can_move}
    on.pointermove={pointer.hover_button(move)}
    on.pointerleave={pointer.leave()}
    on.click={game.make(move)}
  >
    <span class="arrow"><Icon name={icons.arrow_up}/></span>
    {@verb}
    if @pushed is some(i) {
      hanging = game.scene.dice[i]
      <FaceIcon face={hanging.die.tipped(move).top} party={hanging.party}/>
    }
  </button>
}

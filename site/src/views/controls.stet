// The buttons that play the game.
import icons { Icon }
import widgets/shortcuts { KeyCaps }
import ../game
import ../keys
import ../looking
import ../pointer
import ../rules/floor { Direction }
import ../shown
import ./move_label { MoveLabel, verb_for }

// The four moves are laid out as they point on the screen.
const pad_order: List<Direction> = [:west, :north, :south, :east]

pub view Controls() {
  if not looking.is_open {
    <p class="reminder">
      "Click a tile to walk there, or a die beside you to tip it. Each step or turn costs one moment."
    </p>
  }
  <div class="pad" role="group" aria-label="Moves">
    for move in pad_order { <MoveButton move={move}/> }
  </div>
  <div class="dock">
    <div class="tools">
      <button disabled={not shown.can_undo} on.click={shown.undo()}>
        <Icon name={icons.undo_2}/>"Undo"
      </button>
      <button disabled={not shown.can_undo} on.click={shown.rewind()}>
        <Icon name={icons.rewind}/>"Rewind"
      </button>
      <button class="hint" disabled={not shown.can_ask} on.click={shown.ask_for_hint()}>
        <Icon name={icons.lightbulb}/>
        match shown.hint_price {
          :free => { "Hint " <small>"(free)"</small> }
          :already_paid => "Hint"
          :half_above(0) => { "Hint " <small>"(½ tips)"</small> }
          :half_above(own_tips) => { "Hint " <small>"(½ above ${own_tips})"</small> }
        }
      </button>
    </div>
    if not looking.is_open {
      <div class="onward">
        <MainButton/>
        if game.phase == :landed {
          <button on.click={looking.open_latest()}><Icon name={icons.history}/>"Look back"</button>
        }
      </div>
    }
  </div>
}

// This stays one button, and is never truly disabled, so that it keeps the keyboard's focus from
// one course to the next. It does nothing while the dice are moving, so a double click is harmless.
view MainButton() {
  <button
    class="primary"
    aria-disabled={game.phase is :flying | :falling}
    on.click={if game.tonight.has_landed { game.next_course() } else { game.resume_time() }}
  >
    if game.phase == :landed {
      if game.tonight.is_over() { "Count your tips" } else { "Next course" }
      <Icon name={icons.arrow_right}/>
    } else {
      <Icon name={icons.play}/>
      "Resume time"
    }
  </button>
}

view MoveButton(move: Direction) {
  <button
    class="go-{move.name}"
    aria-label="{verb_for(shown.scene, move)} {move.name}"
    disabled={shown.scene.waiter.toward(move) is none or not shown.can_move}
    on.pointermove={pointer.hover_button(move)}
    on.pointerleave={pointer.leave()}
    on.click={shown.make(move)}
  >
    <MoveLabel scene={shown.scene} move={move}/>
    <span class="key"><KeyCaps keys={keys.keys_for(:move(move))}/></span>
  </button>
}

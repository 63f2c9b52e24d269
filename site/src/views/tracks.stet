// A look back's tracks, the buttons that run through one, and the list of its moves.
import icons { Icon }
import ../looking
import ../rules/look_back { LookBack, Track }
import ./move_label { MoveLabel }

pub view Tracks(look: LookBack) {
  live made = look.shown.freeze.moves.size

  task keep_place_in_view {
    restart on look.track, @made

    Window.scroll_into_view("move-{max(@made, 1)}")
  }

  <div class="deck">
    <div class="segmented" role="group" aria-label="Tracks">
      for track in Track.all.filter(track => look.has(track)) {
        <button aria-pressed={track == look.track} on.click={looking.choose(track)}>
          {track.title}
        </button>
      }
    </div>
    // These aren't truly disabled, so that they keep the keyboard's focus at each end of a track.
    <button
      class="icon"
      aria-label="Step back"
      aria-disabled={@made == 0}
      on.click={looking.step(-1)}
    >
      <Icon name={icons.step_back}/>
    </button>
    <button
      class="icon"
      aria-label={if looking.play.running { "Pause" } else { "Play" }}
      disabled={look.end().moves.is_empty()}
      on.click={looking.play_or_pause()}
    >
      <Icon name={if looking.play.running { icons.pause } else { icons.play }}/>
    </button>
    <button
      class="icon"
      aria-label="Step forward"
      aria-disabled={look.is_at_end()}
      on.click={looking.step(1)}
    >
      <Icon name={icons.step_forward}/>
    </button>
  </div>
  <MoveList look={look}/>
}

view MoveList(look: LookBack) {
  live moves = look.end().moves
  live start = look.yours.spill.start
  live legs = @start.along(@moves)
  live made = look.shown.freeze.moves.size

  <ol class="track" aria-label="{look.track.title}, move by move">
    for i, (scene, move) in @legs key i {
      has_left_par = look.track == :yours and look.verdict() == :left_par(i + 1)
      <li id="move-{i + 1}">
        <button
          class.ahead={i >= @made}
          class.astray={has_left_par}
          aria-current={i + 1 == @made}
          on.click={looking.jump_to(i + 1)}
        >
          <small>"{i + 1} "</small>
          <MoveLabel scene={scene} move={move}/>
          if has_left_par { <strong>" left par"</strong> }
        </button>
      </li>
    }
    if @moves.is_empty() { <li class="muted">"No moves"</li> }
  </ol>
}

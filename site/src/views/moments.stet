import ../game

// The budget, as a number and as a row of beads that go dark as they're spent.
pub view Moments() {
  live carried = game.tonight.carried_over()

  <section class="moments" class.spent={game.moments_left == 0} aria-label="Moments">
    <p class="left" aria-live="polite">
      <strong>"{game.moments_left}"</strong>
      if game.moments_left == 1 { " moment left" } else { " moments left" }
    </p>
    <p class="source">
      if @carried > 0 { <span>"{@carried} carried over"</span> " · " }
      "Par {game.tonight.course.par}"
    </p>
    <div class="beads" aria-hidden="true">
      for bead in 0..game.tonight.freeze.budget {
        <i class.lit={bead < game.moments_left} class.carried={bead < @carried}></i>
      }
    </div>
  </section>
}

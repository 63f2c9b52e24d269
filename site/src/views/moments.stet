import ../game

// The budget, as a number and as a row of beads that go dark as they're spent.
pub view Moments() {
  <section class="moments" class.spent={game.moments_left == 0} aria-label="Moments">
    <p class="left" aria-live="polite">
      <strong>"{game.moments_left}"</strong>
      if game.moments_left == 1 { " moment left" } else { " moments left" }
    </p>
    <p class="source">"Par {game.tonight.course.par}"</p>
    <div class="beads" aria-hidden="true">
      for bead in 0..game.tonight.freeze.budget { <i class.lit={bead < game.moments_left}></i> }
    </div>
  </section>
}

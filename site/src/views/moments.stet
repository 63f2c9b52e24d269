import ../game
import ../looking

// The budget, as a number and as a row of beads that go dark as they're spent.
pub view Moments() {
  live lent = looking.back?.lent else 0
  live carried = game.freeze.budget - @lent - game.course.allowance

  <section class="moments" class.spent={game.moments_left == 0} aria-label="Moments">
    <p class="left" aria-live="polite">
      <strong>"{game.moments_left}"</strong>
      if game.moments_left == 1 { " moment left" } else { " moments left" }
    </p>
    <p class="source">
      if @carried > 0 { <span>"{@carried} carried over"</span> " · " }
      if @lent > 0 { <span>"{@lent} lent"</span> " · " }
      "Par {game.course.par}"
    </p>
    <div class="beads" aria-hidden="true">
      for bead in 0..game.freeze.budget {
        <i class.lit={bead < game.moments_left} class.carried={bead < @carried}></i>
      }
    </div>
  </section>
}

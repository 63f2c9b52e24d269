import ../looking
import ../shown

// The budget, as a number and as a row of beads that go dark as they're spent.
pub view Moments() {
  live lent = looking.back?.lent else 0
  live carried = shown.freeze.budget - @lent - shown.course.allowance

  <section class="moments" class.spent={shown.moments_left == 0} aria-label="Moments">
    <p class="left" aria-live="polite">
      <strong>"{shown.moments_left}"</strong>
      if shown.moments_left == 1 { " moment left" } else { " moments left" }
    </p>
    <p class="source">
      if @carried > 0 { <span>"{@carried} carried over"</span> " · " }
      if @lent > 0 { <span>"{@lent} lent"</span> " · " }
      "Par {shown.course.par}"
    </p>
    <div class="beads" aria-hidden="true">
      for bead in 0..shown.freeze.budget {
        <i class.lit={bead < shown.moments_left} class.carried={bead < @carried}></i>
      }
    </div>
  </section>
}

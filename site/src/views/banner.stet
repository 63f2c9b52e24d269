import icons { Icon }
import ../looking
import ../rules/course { Course }

// A frame around the picture, which sets a look back apart from the game.
pub view Banner(course: Course) {
  <section class="banner" aria-label="Look back">
    <h2 tabindex="-1" autofocus>"Looking back at " <strong>{course.title}</strong></h2>
    <button class="primary" on.click={looking.leave()}>
      <Icon name={icons.arrow_left}/>"Back to the evening"
    </button>
  </section>
}

// The bar along the top of the page.
import icons { Icon }
import ../game
import ../looking
import ../overlay
import ../rules/course { Course }
import ../sound

pub view Heading() {
  live sound_label = if sound.is_muted { "Unmute" } else { "Mute" }

  <header>
    <h1>"Dice in a " <em>"Frozen Second"</em></h1>
    <ol class="courses" aria-label="Courses">
      for course in Course.all { <CourseMark course={course}/> }
    </ol>
    <p class="earned">"Tips " <strong>"${game.paid_bills.sum(bill => bill.tips())}"</strong></p>
    <button class="ghost small" on.click={overlay.show(:chooser)}>
      "Evening {game.tonight.number}"
    </button>
    <button
      class="ghost icon small"
      aria-label={@sound_label}
      data-tip={@sound_label}
      on.click={sound.toggle()}
    >
      <Icon name={if sound.is_muted { icons.volume_x } else { icons.volume_2 }}/>
    </button>
    <button
      class="ghost icon small"
      aria-label="Help"
      data-tip="Help"
      on.click={overlay.show(:help)}
    >
      <Icon name={icons.circle_question_mark}/>
    </button>
  </header>
}

// A course's name, over a dot for each table, which lights up if that table was served. Once
// the course has landed, it's a button that looks back at it.
view CourseMark(course: Course) {
  <li aria-current={if course == game.tonight.course { "step" } else { "false" }}>
    if game.paid_bills.get(Int(course)) is some(bill) {
      <button
        class="plain"
        class.open={looking.back?.course == course}
        on.click={looking.open(course)}
      >
        {course.title}
      </button>
      <span role="img" aria-label="{bill.served()} of 3 served">
        for serving in bill.landing.servings {
          <i class="party-{serving.party.name}" class.served={serving.is_wanted()}></i>
        }
      </span>
    } else {
      {course.title}
      <span><i></i><i></i><i></i></span>
    }
  </li>
}

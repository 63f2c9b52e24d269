// The reckoning at the end of an evening.
import fields { Fields }
import extra/data_table { Table, column }
import widgets/dialog { Dialog }
import ../game
import ../looking
import ../records
import ../refusal
import ../rules/bill { Bill }
import ../rules/course { Course }
import ../rules/evening { EveningNumber }
import ../rules/totals
import ./words

data Line { course: Course, title: Text, served: Text, moments: Text, tips: Text }
Line is Fields

fn line_for(bill: Bill) -> Line {
  Line {
    course: bill.course,
    title: if bill.is_hinted { "{bill.course.title} (hint)" } else { bill.course.title },
    served: "{bill.served()} of 3",
    moments: "{bill.landing.spent} ({bill.course.par})",
    tips: "${bill.tips()}",
  }
}

// The waiter's rank, by the percentage of the evening's tips that he earned.
table rank_for(percent: Int) -> Str {
  100     => "Master of the Frozen Second"
  85..=99 => "Head Waiter"
  65..=84 => "A Safe Pair of Hands"
  40..=64 => "Promising Trainee"
  else    => "Outwitted by the Cat"
}

pub view Receipt(on.close) {
  live columns = [
    column("title", "Course", sortable: false),
    column("served", "Tables", sortable: false, numeric: true),
    column("moments", "Spent (par)", sortable: false, numeric: true),
    column("tips", "Tips", sortable: false, numeric: true),
  ]
  live lines = data_table.table(
    game.tonight.bills().map(line_for),
    line => line.title,
    @columns,
    is_paged: false,
  )

  fn start(number: EveningNumber) {
    on.close()
    game.start_evening(number)
  }

  <Dialog class="receipt" aria-label="Closing time" on.close={on.close()}>
    <p class="muted">"Closing time, evening {game.tonight.number}"</p>
    <h2 tabindex="-1" autofocus>{rank_for(totals.percent_earned(game.tonight))}</h2>
    <p class="muted note" role="status">
      {refusal.latest.map(words.refused) else "Choose a course to look back at it."}
    </p>
    <Table table={@lines} label="The evening's courses" cards={false}>
      view cell(line, field) {
        if field == "title" {
          <button type="button" class="link row-link" on.click={looking.open(line.course)}>
            {line.title}
          </button>
        } else {
          {@lines.cell_text(line, field)}
        }
      }
    </Table>
    <dl>
      <div><dt>"Tips"</dt><dd>"${totals.tips(game.tonight)}"</dd></div>
      <div>
        <dt>"Spare moments, at $1 each"</dt><dd>"${game.tonight.freeze().moments_left()}"</dd>
      </div>
      <div class="total"><dt>"You take home"</dt><dd>"${totals.takings(game.tonight)}"</dd></div>
      if records.best_for(game.tonight.number) is some(best) {
        <div><dt>"Your best for this evening"</dt><dd>"${best}"</dd></div>
      }
    </dl>
    <footer>
      <button type="button" on.click={start(game.tonight.number)}>"Play it again"</button>
      <button
        type="button"
        class="primary"
        on.click={start(EveningNumber.of(game.tonight.number + 1) else 1)}
      >
        "Next evening"
      </button>
    </footer>
  </Dialog>
}

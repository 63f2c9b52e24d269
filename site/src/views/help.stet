import widgets/dialog { Dialog }
import widgets/shortcuts
import ../keys

pub view Help(on.close) {
  <Dialog class="help" aria-label="How to play" on.close={on.close()}>
    <h2 tabindex="-1" autofocus>"How to play"</h2>
    <div class="parts">
      <div>
        <p>
          <strong>"Serve the tables. "</strong>
          "Each die will land on the table of its color, showing the face that you leave on top. Guests tip if they get what they ordered."
        </p>
        <p>
          <strong>"Step and tip. "</strong>
          "Each step or quarter turn costs one moment. A die tips away from you, so the face toward you comes up. Opposite faces total seven, which tells you the hidden ones."
        </p>
        <p>
          <strong>"Mind the neighbors. "</strong>
          "Any die that touches the one you push turns the same way. The turn goes no further than that."
        </p>
        <p>
          <strong>"Save for dessert. "</strong>
          "Unused moments carry over, and you'll need them. Par is the fewest that can serve all three tables. Undo is free until you resume time."
        </p>
        <p>
          <strong>"Ask the maître d’. "</strong>
          "His hints fit the moments that you have left. The most that you had ready before a course's first hint, even if you undid it, is your own. Whatever lands is paid in full up to that, and he keeps half of anything above it, however often you ask. In the dessert each spare moment is worth a dollar, so he only gives a hint that takes home more than resuming time would, after its fee and its moments."
        </p>
        <p>
          <strong>"Keep your hint. "</strong>
          "Take or undo any steps, and the hint shows the way back, as long as you have the moments for it. It ends if you tip a die some other way, undo a turn or resume time. Ask again for a fresh one, at no further fee."
        </p>
        <p>
          <strong>"Look back. "</strong>
          "Once a course has landed, choose its name at the top or on the receipt, or press L. Step or play through Yours, which is what you did, or Par, which serves all three tables and keeps to your moves for as long as it can."
        </p>
        <p>
          <strong>"Practice. "</strong>
          "In a look back, make a move or take a free hint to try again from there. Choosing a track, or going along one, ends the hint. Time never resumes, nothing is saved, and the evening is just as you left it when you go back."
        </p>
      </div>
      <shortcuts.Sheet class="wide-only" commands={keys.commands}/>
    </div>
    <button type="button" class="primary" on.click={on.close()}>"Back to the dice"</button>
  </Dialog>
}

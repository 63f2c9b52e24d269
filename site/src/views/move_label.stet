import icons { Icon }
import ../rules/floor { Direction }
import ../rules/scene { Scene, letter }
import ./face { FaceIcon }

pub fn verb_for(scene: Scene, move: Direction) -> Text {
  if scene.pushed_by(move) is some(die) { "Tip {letter(die)}" } else { "Step" }
}

// Says what a move will do, with an arrow that points its way on the screen. For a turn, it shows
// the face that will come up.
pub view MoveLabel(scene: Scene, move: Direction) {
  <span class="arrow to-{move.name}" role="img" aria-label={move.name}>
    <Icon name={icons.arrow_up}/>
  </span>
  {verb_for(scene, move)}
  if scene.pushed_by(move) is some(die) {
    hanging = scene.dice[die]
    <FaceIcon face={hanging.die.tipped(move).top} party={hanging.party}/>
  }
}

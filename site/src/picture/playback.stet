// The game changes at once, and the picture catches up by playing a queue of short beats. So no
// input is lost while something is moving.
import ../rules/floor { Direction }
import ../rules/scene { Scene }

pub type Act = throw | move(Direction) | undo(Direction) | fall | react

// For a move and for its undoing alike, `scene` is the one that the move was made in.
pub data Beat { scene: Scene, act: Act }

pub fn Beat.seconds(self) -> F64 {
  match @act {
    :move(move) => if @scene.pushed_by(move) is none { 0.18 } else { 0.38 }
    :undo(_) => 0.2
    :throw => 1.5
    :fall => 1.2
    :react => 0.9
  }
}

// `progress` is how much of the first beat has been played, from 0 to 1.
pub data Playback { beats: List<Beat> = [], progress: F64 = 0.0 }

// Returns true if that finished a beat.
pub fn Playback.advance(edit self, seconds: F64) -> Bool {
  beat = @beats.first() else return false

  // A long queue plays faster, so that the picture is never far behind.
  haste = max(1.0, F64(@beats.size) / 3.0)
  @progress += haste * seconds / beat.seconds()
  if @progress < 1.0 { return false }

  _ = @beats.remove(0)
  @progress = 0.0
  true
}

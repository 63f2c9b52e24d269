// Where everything that moves is at one instant.
import math { pi }
import ../rules/floor { Direction }
import ../rules/scene { Scene }
import ./playback { Beat }
import ./pose { Pose }
import ./space { Spot, center_of, heading, up }

// `stride` swings the waiter's legs, from -1 to 1, and `reach` stretches his arms, from 0 to 1.
pub data Stance { spot: Spot, facing: Direction, stride: F64 = 0.0, reach: F64 = 0.0 }

pub data Frame { dice: List<Pose>, waiter: Stance }

pub fn Frame.still(scene: Scene, facing: Direction) -> Frame {
  Frame {
    dice: scene.dice.map(Pose.at_rest),
    waiter: Stance { spot: center_of(scene.waiter), facing },
  }
}

pub fn Frame.during(beat: Beat, progress: F64) -> Frame {
  match beat.act {
    :move(move) => moving(beat.scene, move, progress)
    :undo(move) => moving(beat.scene, move, 1.0 - progress)
  }
}

fn moving(scene: Scene, move: Direction, progress: F64) -> Frame {
  var frame = Frame.still(scene, move)
  if scene.pushed_by(move) is some(pushed) {
    frame.waiter.reach = there_and_back(progress)
    for i, hanging in scene.dice {
      if not hanging.turns_with(scene.dice[pushed].tile) { continue }
      frame.dice[i].axis = up.cross(heading(move))
      frame.dice[i].angle = eased(progress) * pi / 2.0
    }
  } else {
    frame.waiter.spot += heading(move) * progress
    frame.waiter.stride = there_and_back(progress)
  }

  frame
}

fn eased(progress: F64) -> F64 { progress * progress * (3.0 - 2.0 * progress) }

fn there_and_back(progress: F64) -> F64 { 4.0 * progress * (1.0 - progress) }

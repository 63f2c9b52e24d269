// Where everything that moves is at one instant.
import ../rules/floor { Direction }
import ../rules/scene { Scene }
import ./pose { Pose }
import ./space { Spot, center_of }

// `stride` swings the waiter's legs, from -1 to 1, and `reach` stretches his arms, from 0 to 1.
pub data Stance { spot: Spot, facing: Direction, stride: F64 = 0.0, reach: F64 = 0.0 }

pub data Frame { dice: List<Pose>, waiter: Stance }

pub fn Frame.still(scene: Scene, facing: Direction) -> Frame {
  Frame {
    dice: scene.dice.map(Pose.at_rest),
    waiter: Stance { spot: center_of(scene.waiter), facing },
  }
}

// Where everything that moves is at one instant.
import math { pi, tau }
import ../rules/floor { Direction }
import ../rules/scene { Scene }
import ./playback { Beat }
import ./pose { Pose }
import ./seating { landed_size, resting_spot }
import ./space { Spot, center_of, heading, up }

// The time at which falling things first hit something.
pub const touchdown = 0.8

// `stride` swings the waiter's legs, from -1 to 1, and `reach` stretches his arms, from 0 to 1.
pub data Stance { spot: Spot, facing: Direction, stride: F64 = 0.0, reach: F64 = 0.0 }

pub data Frame {
  dice: List<Pose>,
  waiter: Stance,
  // The room's own time is -1 as the tray flies, 0 while it's frozen, and 1 once the dice are down.
  time: F64 = 0.0,
  // This runs from 0 to 1 as the guests take in what they've been served.
  reaction: F64 = 0.0,
}

pub fn Frame.is_frozen(self) -> Bool { @time == 0.0 }

// How frozen the room looks, from 0 to 1.
pub fn Frame.frost(self) -> F64 { max(0.0, 1.0 - 6.0 * @time.abs()) }

pub fn Frame.still(scene: Scene, facing: Direction) -> Frame {
  Frame {
    dice: scene.dice.map(Pose.at_rest),
    waiter: Stance { spot: center_of(scene.waiter), facing },
  }
}

pub fn Frame.during(beat: Beat, progress: F64) -> Frame {
  match beat.act {
    :move(move) => moving(beat.scene, move, progress)
    :undo(move) => moving(beat.scene, move, 1.0 - progress)
    :throw => thrown(beat.scene, -(1.0 - progress).powi(2))
    :fall => falling(beat.scene, progress)
    :react => Frame { ..falling(beat.scene, 1.0), reaction: progress }
  }
}

pub fn Frame.landed(scene: Scene) -> Frame { Frame.during(Beat { scene, act: :react }, 1.0) }

// The dice tumble out of the waiter's hands, and slow to a stop.
fn thrown(scene: Scene, time: F64) -> Frame {
  var frame = Frame { ..Frame.still(scene, :east), time }
  frame.waiter.reach = -time
  frame.waiter.stride = there_and_back(-time)
  hands = frame.waiter.spot + up
  for i, edit pose in frame.dice {
    pose.center = pose.center.part_way_to(hands, -time) + up * (1.6 * there_and_back(-time))
    pose.size += (pose.size - landed_size) * time
    pose.axis = Spot { x: 1.0 }.rotated(up, F64(i))
    pose.angle = (8.0 + F64(i)) * time
  }

  frame
}

// Falling dice only spin like tops, so the face that's up stays up all the way down.
fn falling(scene: Scene, time: F64) -> Frame {
  var frame = Frame { ..Frame.still(scene, :east), time }
  flight = min(time / touchdown, 1.0).powi(2)
  bounce = max(time - touchdown, 0.0) / (1.0 - touchdown)
  lift = 0.9 * there_and_back(flight) + 0.15 * there_and_back(bounce)
  for i, edit pose in frame.dice {
    pose.center = pose.center.part_way_to(resting_spot(scene, i), flight) + up * lift
    pose.size += (landed_size - pose.size) * flight
    pose.angle = (tau + 0.3 * (2.0 * F64(i)).sin()) * eased(time)
  }

  frame
}

fn moving(scene: Scene, move: Direction, progress: F64) -> Frame {
  var frame = Frame.still(scene, move)
  if scene.pushed_by(move) is some(pushed) {
    frame.waiter.reach = there_and_back(progress)
    for i, hanging in scene.dice {
      if not hanging.turns_with(scene.dice[pushed].tile) { continue }
      frame.dice[i].axis = up.cross(heading(move))
      frame.dice[i].angle = eased(progress) * pi / 2.0
    }
  } else {
    frame.waiter.spot += heading(move) * progress
    frame.waiter.stride = there_and_back(progress)
  }

  frame
}

fn eased(progress: F64) -> F64 { progress * progress * (3.0 - 2.0 * progress) }

pub fn there_and_back(progress: F64) -> F64 { 4.0 * progress * (1.0 - progress) }

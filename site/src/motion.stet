// Plays the beats that the game queues, a frame at a time.
import ./picture/frame { Frame }
import ./picture/playback { Act, Beat, Playback }
import ./rules/scene { Scene }
import ./sound

var queue = Playback {}
var wants_stillness = false

live is_playing = not @queue.beats.is_empty()

// Whether anything is seen to move. With reduced motion, the picture is never behind the game.
pub live is_moving = @is_playing and not @wants_stillness

// This is none once the picture has caught up with the game. For someone who has asked for less
// motion it's always none, though the beats still take their time and make their sounds.
pub live current: Frame? = match @queue.beats.first() {
  some(beat) if not @wants_stillness => Frame.during(beat, @queue.progress)
  else => none
}

pub fn is_due(act: Act) -> Bool { @queue.beats.any(beat => beat.act == act) }

pub fn clear() { @queue = Playback {} }

pub fn play(scene: Scene, act: Act) {
  @wants_stillness = Window.matches_media("(prefers-reduced-motion: reduce)")
  @queue.beats.push(Beat { scene, act })
  if @queue.beats.size == 1 { sound_next_beat() }
}

task animate {
  run while @is_playing

  var last_frame = await Window.next_frame()
  loop {
    now = await Window.next_frame()
    if @queue.advance((now - last_frame) / 1000.0) { sound_next_beat() }
    last_frame = now
  }
}

fn sound_next_beat() {
  if @queue.beats.first() is some(beat) { sound.accompany(beat) }
}

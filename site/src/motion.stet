// Plays the beats that the game queues, a frame at a time.
import ./picture/frame { Frame }
import ./picture/playback { Act, Beat, Playback }
import ./rules/scene { Scene }

var queue = Playback {}

pub live is_playing = not @queue.beats.is_empty()

// This is none once the picture has caught up with the game.
pub live current = @queue.beats.first().map(beat => Frame.during(beat, @queue.progress))

pub fn is_due(act: Act) -> Bool { @queue.beats.any(beat => beat.act == act) }

pub fn clear() { @queue = Playback {} }

pub fn play(scene: Scene, act: Act) { @queue.beats.push(Beat { scene, act }) }

task animate {
  run while @is_playing

  var last_frame = await Window.next_frame()
  loop {
    now = await Window.next_frame()
    @queue.advance((now - last_frame) / 1000.0)
    last_frame = now
  }
}

// Plays back the last night. That night has already been worked out and saved, so nothing is lost
// if the playback is skipped, or the page is closed.
import ./game
import ./picture/pose
import ./rules/diary
import ./rules/night { Evening, Night }

const fast_speed = 3.0

// The night that was asked for. It's over as soon as it's no longer the last one, as when
// another hamster is visited, or another tab plays on.
var opened: Evening? = none

// The beat that's on show, and how much of it has gone by.
pub var index = 0
pub var part = 0.0
pub var is_paused = false
pub var is_fast = false

// It's night on the page for as long as a night, or its replay, is on show.
pub live is_night = @opened is not none and @opened == game.last_night?.evening

pub live watched: Night? = if @is_night { game.last_night } else { none }
pub live entries: List<diary.Entry> = game.last_night.map(last => diary.entries(last)) else []
pub live entries_so_far = @entries.filter(entry => not @is_night or entry.beat <= @index)

pub fn start() {
  (@opened, @is_paused, @index, @part) = (game.last_night?.evening, false, 0, 0.0)
}

pub fn stop() { @opened = none }

pub fn toggle_pause() { @is_paused = not @is_paused }

pub fn toggle_speed() { @is_fast = not @is_fast }

// Stops halfway through the beat, where its act is plainest.
pub fn seek(beat: Int) {
  (@opened, @is_paused, @index, @part) = (game.last_night?.evening, true, beat, 0.5)
}

task forget_left_night {
  run while @opened is not none and not @is_night

  stop()
}

task play {
  run while @is_night and not @is_paused

  var last_frame = await Window.next_frame()
  loop {
    now = await Window.next_frame()

    // A hidden tab gets no frames, so a long gap counts as a short one.
    seconds = min(now - last_frame, 250.0) / 1000.0
    last_frame = now
    advance(if @is_fast { seconds * fast_speed } else { seconds })
  }
}

fn advance(seconds: F64) {
  shown = @watched else return stop()
  beats = shown.trail.beats
  @part += seconds / pose.seconds_for(beats[@index].act)
  if @part < 1.0 { return }
  if @index == beats.size - 1 { return stop() }

  // The time that's left over goes to the next beat, so that a long crawl doesn't stutter.
  left_over = (@part - 1.0) * pose.seconds_for(beats[@index].act)
  (@index, @part) = (@index + 1, 0.0)
  advance(left_over)
}

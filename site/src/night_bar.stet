// The controls for watching a night, which take the toolbar's place.
import icons { Icon }
import ./playback
import ./rules/diary
import ./rules/night { Night }

pub view NightBar(shown: Night) {
  <div class="night-bar" role="group" aria-label="Playback">
    <button
      class="icon"
      aria-label={if playback.is_paused { "Play" } else { "Pause" }}
      on.click={playback.toggle_pause()}
    >
      if playback.is_paused { <Icon name={icons.play}/> } else { <Icon name={icons.pause}/> }
    </button>
    <button
      class="icon"
      aria-label="Fast forward"
      aria-pressed={playback.is_fast}
      on.click={playback.toggle_speed()}
    >
      <Icon name={icons.fast_forward}/>
    </button>
    <time class="number">{diary.time_of(shown, playback.index)}</time>
    <input
      type="range"
      aria-label="Time of night"
      aria-valuetext={diary.time_of(shown, playback.index)}
      min="0"
      max={shown.trail.beats.size - 1}
      value={playback.index}
      on.input={playback.seek(value)}
    />
  </div>
}

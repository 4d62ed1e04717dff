// The last night in words. While it's being watched, this goes only as far as she has got.
import icons { Icon }
import ../playback

pub view DiaryPage() {
  live entries = if playback.is_night {
    playback.entries_so_far.reversed()
  } else {
    playback.entries_so_far
  }

  if @entries.is_empty() {
    <p class="muted">
      "Nothing has happened yet. Turn the lights out, and see what she gets up to."
    </p>
  } else {
    if not playback.is_night {
      <button on.click={playback.start()}><Icon name={icons.play}/>"Watch it again"</button>
    }
    <ol class="diary">
      for entry in @entries {
        <li class.trouble={entry.is_trouble}>
          <button class="plain" on.click={playback.seek(entry.beat)}>
            <span class="when">{entry.time}</span>
            <span class="what">{entry.text}</span>
          </button>
        </li>
      }
    </ol>
  }
}

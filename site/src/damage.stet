// Keeps the text of a damaged save, so that the next save doesn't lose it.
import widgets/toasts
import ./saved { Loss, read_save }

// A slot keeps its text aside if none of it could be read, and never in place of an earlier one.
// This does the same if only a part couldn't. `told` has the losses that the page already shows.
pub fn keep_aside(save_key: Str, told: Set<Loss>) {
  text = Storage.get(:local, save_key) else return
  found = read_save(text) else return
  if found.losses.is_empty() { return }

  var aside = "{save_key}.unread", number = 1
  while Storage.get(:local, aside) is some(earlier) and earlier != text {
    number += 1
    aside = "{save_key}.unread.{number}"
  }

  _ = Storage.set(:local, aside, text)

  // A tab that missed the damage hasn't said so yet.
  for loss in found.losses {
    if not told.has(loss) { toasts.show(loss.explain(), kind: :warning) }
  }
}

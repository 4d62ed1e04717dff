// What the page says when it refuses something.
import widgets/toasts
import ./rules/home { Refusal }

pub fn tell(refusal: Refusal) { toasts.show(explain(refusal), kind: :warning) }

table explain(refusal: Refusal) -> Str {
  :out_of_tubes(:wide)   => "You're out of wide tubes. Remove one to use it somewhere else."
  :out_of_tubes(:narrow) => "You're out of narrow tubes. Remove one to use it somewhere else."
  :out_of_blankets       => "You have no blanket to spare."
  :peg_taken             => "There's already a chamber on that peg."
  :cage_stays            => "The cage is bolted to the board."
  :heart_set             => "That sign stays where it is. Your heart is set on it."
  :no_such_chamber       => "That chamber isn't on the board."
  :out_of_nights         => "The calendar has run out of nights. Start this home over to play on."
  :too_much_to_count     => "There are too many seeds and tufts to count. Start this home over to play on."
  :not_agreed            => "A week can only start while you both agree on the home."
  :week_is_running       => "A week is already running."
  :out_of_changes        => "A week allows only three changes a day. Put something back to get one again."
  :signs_stay            => "The signs can't be moved during a week."
}

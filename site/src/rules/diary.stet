// A night, told in words.
import ./grid { Gap }
import ./night { Night }
import ./trail { Cargo }

const dusk_hour = 21
const night_minutes = 9 * 60

pub data Entry { key beat: Int, time: Text, text: Text, is_trouble: Bool }

// There's an entry for every beat but a crawl.
pub fn entries(told: Night) -> List<Entry> {
  var found = List<Entry>()
  for i, beat in told.trail.beats {
    text = sentence(told, i) else continue
    is_trouble = beat.act is :stuck(_) | :detour | :drop(_, _) | :eat(0)
      or (beat.act == :sleep and told.went_short())
    found.push(Entry { beat: i, time: time_of(told, i), text, is_trouble })
  }

  found
}

// The beats are spread evenly from nine in the evening to six in the morning.
pub fn time_of(told: Night, beat: Int) -> Text {
  minutes = dusk_hour * 60 + night_minutes * beat / max(told.trail.beats.size - 1, 1)
  "{(minutes / 60 % 24).zero_pad(2)}:{(minutes % 60).zero_pad(2)}"
}

pub fn amount(cargo: Cargo, count: Int) -> Text {
  match cargo {
    :seeds => count.with_noun("seed", "seeds")
    :bedding => count.with_noun("tuft of bedding", "tufts of bedding")
  }
}

fn sentence(told: Night, i: Int) -> Text? {
  beat = told.trail.beats[i]
  here = told.trail.plan.phrase_for(beat.at)
  match beat.act {
    :crawl => none
    :wake if was_lifted(told) => "Her bed is cut off, so you lift her into the cage."
    :wake => "Wakes up in {here}."
    :sniff => "Has a good sniff round {here}."
    :pouch(cargo, count) =>
      "Stuffs her cheeks with {amount(cargo, count)} from {source(told, i, cargo)}."
    :stuck(next) => "Gets stuck at the narrow tube {(try Gap.between(beat.at, next)).name()}."
    :detour => "Backs out, and goes round by the wide tubes."
    :drop(cargo, count) if beat.load() == 0 =>
      "Leaves {amount(cargo, count)} in {here}, and gives up."
    :drop(cargo, count) => "Leaves {amount(cargo, count)} in {here}, to squeeze through."
    :stash(:seeds, count) => "Hoards {amount(:seeds, count)} in {here}."
    :stash(:bedding, count) => "Lines {here} with {amount(:bedding, count)}."
    :eat(0) => "Finds the dish empty."
    :eat(count) if is_foraging(told, i) =>
      "Still hungry, she eats {amount(:seeds, count)} from a pile in {here}."
    :eat(count) => "Eats {amount(:seeds, count)} in {here}."
    :run => "Runs for miles, and gets nowhere."
    :relieve => "Uses {here} as her toilet."
    :sleep if told.went_short() =>
      "Curls up hungry in {here}, {amount(:seeds, try told.shortfall())} short."
    :sleep => "Curls up in {here}."
  }
}

// Whether she's eating from a pile that isn't her hoard.
fn is_foraging(told: Night, i: Int) -> Bool {
  (before, after) = (told.trail.beats[i - 1], told.trail.beats[i])
  after.seeds.dish == before.seeds.dish
    and told.trail.plan.chamber_at(after.at) != told.choice.pantry
}

fn was_lifted(told: Night) -> Bool {
  told.evening.outlook.traces.scents.get(:bed) is some(bed)
    and told.trail.plan.chamber_at(told.trail.beats[0].at) != bed
}

table source_name(cargo: Cargo, is_from_dish: Bool) -> Str {
  :seeds   | true  => "the dish"
  :seeds   | false => "her old hoard"
  :bedding | true  => "the hay rack"
  :bedding | false => "her old nest"
}

fn source(told: Night, i: Int, cargo: Cargo) -> Text {
  (before, after) = (told.trail.beats[i - 1], told.trail.beats[i])
  source_name(cargo, after.stock(cargo).dish < before.stock(cargo).dish)
}

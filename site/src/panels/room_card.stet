// One chamber: what it's like inside, what's in it, and what can be done with it.
import icons { Icon }
import ../game
import ../picture/chambers
import ../rules/diary
import ../rules/home { Home }
import ../rules/parts { Chamber }
import ../rules/reasons
import ../rules/survey { Room }
import ../rules/tastes { Role }
import ../workshop

pub view RoomPicker() {
  <p class="muted">"Pick a chamber, here or on the board."</p>
  <div class="picker">
    for chamber in Chamber.all.filter(each => game.current.plan.chambers.has(each))
        key chamber.name {
      <button class="plain" on.click={workshop.select(chamber)}>
        <Thumbnail chamber={chamber}/>{chamber.title}
      </button>
    }
  </div>
}

view Thumbnail(chamber: Chamber) {
  <svg viewBox="-72 -80 144 144" aria-hidden="true"><chambers.Shell chamber={chamber}/></svg>
}

pub view RoomCard(room: Room) {
  <div class="room-title">
    <Thumbnail chamber={room.chamber}/>
    <div>
      <b>{room.chamber.title}</b>
      <small>{whereabouts(game.current, room)}</small>
      <small class="holdings">{holdings(game.current, room)}</small>
    </div>
  </div>
  <Gauge
    title="Darkness"
    level={room.darkness}
    cause="Thick walls, a blanket, and distance from the window."
  />
  <Gauge
    title="Draft"
    level={room.draft}
    cause="Open walls, wide tubes, the door, or the loft one tube away."
  />
  <Gauge
    title="Traffic"
    level={room.traffic}
    cause="Being on the way to other rooms, or the wheel one tube away."
  />
  if game.current.weather().effect() is some(effect) and effect.region.has(room.peg) {
    <small class="tonight">
      "{game.current.weather().title} tonight, so these include {effect.describe()}."
    </small>
  }
  <Signs chamber={room.chamber}/>
  <Actions chamber={room.chamber}/>
}

fn whereabouts(current: Home, room: Room) -> Text {
  if room.chamber == :cage { return "It holds the dish and the hay rack." }
  tubes = room.distances.get(current.plan.cage()) else return "Not joined to the cage yet."
  "{tubes.with_noun("tube", "tubes")} from the dish."
}

fn holdings(current: Home, room: Room) -> Text {
  var found = List<Text>()
  if current.plan.potty == room.chamber { found.push("the potty") }
  if current.seeds.piles.get(room.peg) is some(count) { found.push(diary.amount(:seeds, count)) }
  if current.bedding.piles.get(room.peg) is some(count) {
    found.push(diary.amount(:bedding, count))
  }

  if current.traces.droppings.has(room.chamber) { found.push("droppings") }
  for role in Role.all {
    if current.traces.scents.get(role) == room.chamber {
      found.push("the scent of her {role.word()}")
    }
  }

  if found.is_empty() { "Nothing of hers is here." } else { "It has {reasons.listed(found)}." }
}

view Gauge(title: Str, level: Int, cause: Str) {
  <div class="gauge">
    <span>{title}</span>
    <meter aria-label={title} min="0" max={survey.top_level} value={level}></meter>
    <b>"{level}"</b>
    <small>{cause}</small>
  </div>
}

view Signs(chamber: Chamber) {
  <div class="signs" role="group" aria-label="Signs">
    <span>"Your signs"</span>
    for role in Role.all {
      <button
        class="small"
        aria-pressed={game.current.signs.of(role) == chamber}
        on.click={game.make([:sign(role, chamber)])}
      >
        {role.title}
      </button>
    }
  </div>
}

view Actions(chamber: Chamber) {
  live is_covered = game.current.plan.covered.has(chamber)

  <div class="actions">
    if game.current.story().blankets > 0 {
      <button on.click={game.make([:cover(chamber, not @is_covered)])}>
        <Icon name={icons.blinds}/>
        if @is_covered {
          "Take the blanket off"
        } else {
          "Add a blanket ({game.current.spare_blankets()} left)"
        }
      </button>
    }
    <PottyButton chamber={chamber}/>
    <button on.click={game.make([:scrub(chamber)])}><Icon name={icons.spray_can}/>"Scrub"</button>
    if chamber != :cage {
      <button on.click={workshop.choose(:hanger(chamber))}>
        <Icon name={icons.move}/>"Hang elsewhere"
      </button>
    }
  </div>
  if game.current.is_precious(chamber) {
    <small class="warning">
      "Scrubbing this room or removing it will upset her. Moving it won't."
    </small>
  } else if game.current.is_upset {
    <small class="warning">"You've cleared out her things, so she'll sulk tonight."</small>
  }
}

view PottyButton(chamber: Chamber) {
  live potty = game.current.plan.potty

  <button on.click={game.make([:potty(if @potty == chamber { none } else { chamber })])}>
    <Icon name={icons.toilet}/>
    if @potty == chamber {
      "Take the potty out"
    } else if @potty is none {
      "Put the potty here"
    } else {
      "Move the potty here"
    }
  </button>
}

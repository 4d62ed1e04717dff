// The tabs beside the board.
import widgets/tabs
import ../game
import ../playback
import ../rules/chores
import ../workshop
import ./calendar { Calendar }
import ./chore_list { ChoreList }
import ./diary_page { DiaryPage }
import ./room_card { RoomCard, RoomPicker }
import ./wish_list { WishList }

table Section | title: Str {
  wishes      | "Wishes"
  chores      | "Clean"
  room        | "Rooms"
  diary       | "Diary"
  week        | "Week"
}

var chosen = Section.wishes

// Each morning opens at the wishes, or after Sunday night, at the week's stars.
task open_for_the_day {
  restart on game.hamster, playback.is_night

  @chosen = if game.current.week?.is_over() == true { :week } else { :wishes }
}

fn turn_to(section: Section) {
  @chosen = section
  workshop.select(none)
}

pub fn turn_to_week() { turn_to(:week) }

// At night there's only the diary, since the rest would give the morning away.
pub view Notebook() {
  if playback.is_night {
    <div class="leaf"><DiaryPage/></div>
  } else {
    <Sections/>
  }
}

view Sections() {
  // Picking a chamber on the board turns to its page, for as long as it's picked.
  live open = if workshop.selected is none { @chosen } else { Section.room }
  live due = chores.due(game.current)

  <tabs.Tabs
    id="notebook"
    class="sections"
    aria-label="Notebook"
    items={Section.all}
    selected={@open}
    on.select={turn_to(value)}
  >
    view label(section) {
      {section.title}
      if section == :chores and not @due.is_empty() { " "<span class="due">"{@due.size}"</span> }
    }
  </tabs.Tabs>
  <tabs.Panel id="notebook" class="leaf">
    match @open {
      :wishes => <WishList/>
      :chores => <ChoreList due={@due}/>
      :room => if workshop.selected is some(chamber) {
        <RoomCard room={game.current.tonight().room(chamber)}/>
      } else {
        <RoomPicker/>
      }
      :diary => <DiaryPage/>
      :week => <Calendar/>
    }
  </tabs.Panel>
}

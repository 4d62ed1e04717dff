// The tabs beside the board.
import widgets/tabs
import ../game
import ../playback
import ./diary_page { DiaryPage }
import ./wish_list { WishList }

table Section | title: Str {
  wishes | "Wishes"
  diary  | "Diary"
}

// At night there's only the diary, since the rest would give the morning away.
pub view Notebook() {
  if playback.watched is none {
    <Sections key={game.hamster}/>
  } else {
    <div class="leaf"><DiaryPage/></div>
  }
}

view Sections() {
  var open = Section.wishes

  <tabs.Tabs id="notebook" aria-label="Notebook" items={Section.all} selected={@open} on.select={@open = value}>
    view label(section) { {section.title} }
  </tabs.Tabs>
  <tabs.Panel id="notebook" class="leaf">
    match @open {
      :wishes => <WishList/>
      :diary => <DiaryPage/>
    }
  </tabs.Panel>
}

// The tools, the parts that are left in the kit, and Undo.
import icons { Icon }
import ./drag
import ./game
import ./picture/chambers
import ./rules/parts { Bore, Chamber }
import ./workshop { Tool }

pub view Toolbar() {
  <div class="toolbar" role="group" aria-label="Tools">
    <ToolButton tool={:hand} label="Move" tip="Look at and move chambers">
      <Icon name={icons.hand}/>"Move"
    </ToolButton>
    <TubeButton bore={:wide} title="Wide"/>
    <TubeButton bore={:narrow} title="Narrow"/>
    <ToolButton tool={:remover} label="Remove" tip="Remove tubes and chambers">
      <Icon name={icons.eraser}/>"Remove"
    </ToolButton>
    <Tray/>
    <div class="history">
      <button
        class="ghost icon"
        aria-label="Undo"
        data-tip="Undo"
        disabled={not game.can_undo}
        on.click={game.undo_change()}
      >
        <Icon name={icons.undo_2}/>
      </button>
      <button
        class="ghost icon"
        aria-label="Redo"
        data-tip="Redo"
        disabled={not game.can_redo}
        on.click={game.redo_change()}
      >
        <Icon name={icons.redo_2}/>
      </button>
    </div>
  </div>
}

view ToolButton(tool: Tool, label: Str, tip: Str, children: view(), ...button) {
  <button
    class="tool"
    aria-label={label}
    data-tip={tip}
    aria-pressed={workshop.tool == tool}
    on.click={workshop.choose(tool)}
    ...
  >
    children()
  </button>
}

view TubeButton(bore: Bore, title: Str) {
  live left = drag.preview.spare_tubes(bore)

  <ToolButton tool={:tube(bore)} label="{title} tubes, {@left} left" tip="Lay {bore.name} tubes">
    <span class="swatch {bore.name}"></span>
    {title}
    <span class="left">"{@left}"</span>
  </ToolButton>
}

view Tray() {
  live spare = game.current.spare_chambers()

  if not @spare.is_empty() {
    <div class="tray">
      <span class="muted">"To hang"</span>
      for chamber in @spare key chamber.name { <TrayButton chamber={chamber}/> }
    </div>
  }
}

view TrayButton(chamber: Chamber) {
  <ToolButton
    tool={:hanger(chamber)}
    label="Hang {chamber.phrase()}"
    tip={chamber.title}
    on.pointerdown={drag.press_tray(chamber, event)}
    on.pointerup={drag.release_on_tray(chamber, event)}
    on.touchmove={drag.slide_from_tray(event.handle)}
  >
    <svg viewBox="-70 -74 140 140" aria-hidden="true">
      <chambers.Shell chamber={chamber}/>
    </svg>
  </ToolButton>
}

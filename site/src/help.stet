// The dialog that explains the game.
import widgets/dialog
import widgets/shortcuts
import ./commands
import ./game
import ./rules/night

pub view Help(on.close) {
  <dialog.Dialog class="help" aria-label="How to play" on.close={on.close()}>
    <header>
      <h2>"How to play"</h2>
      <button on.click={on.close()}>"Close"</button>
    </header>
    <p>
      "You put up the signs, but your hamster can't read. Build a home in which her choices match your signs, and her own four wishes are met."
    </p>
    <ol>
      <li>
        <b>"Build. "</b>
        "Hang every chamber, and join them to the cage with tubes. It's darker away from the window, and draftier by the door."
      </li>
      <li>
        <b>"Turn the lights out. "</b>
        "She rates every room. She sleeps somewhere dark, still and quiet, has her toilet far from her bed, and hoards in the dark, close to her bed and the dish."
      </li>
      <li>
        <b>"Mind her cheeks. "</b>
        "She carries up to {night.cheekful} seeds or tufts at a time. {game.hamster.quirk()} When she sticks, she goes round by wide tubes, or else drops what won't fit."
      </li>
      <li>
        <b>"Inspect, clean and remodel. "</b>
        "Her paw marks show what she chose, and the table under the board shows why. You can give in about any sign, unless your heart is set on it."
      </li>
    </ol>
    <h3>"The potty"</h3>
    <p>
      "Put it in a room from that room's card. If she can reach it, that room is her toilet, whatever it scores, and she picks her bedroom and pantry from the others. It's part of the plan, so moving it calls for another night."
    </p>
    <h3>"A week of weather"</h3>
    <p>
      "Once you agree, start a week from the Week tab, and see whether the home holds. Its calendar gives each night's weather, which is drawn on the pegs that it touches."
    </p>
    <ul>
      <li>
        <b>"Keep her fed. "</b>
        "She needs {night.ration} seeds a night, and on some nights the dish isn't filled. She eats from her hoard, and then from the nearest piles that she can reach."
      </li>
      <li>
        <b>"Make three changes a day at most. "</b>
        "Each tube that differs from last night is one, and so is each chamber whose peg, blanket or potty differs. Put something back, and you get its change again. Cleaning is free, and the signs stay put."
      </li>
      <li>
        <b>"Look ahead. "</b>
        "Measure and the room cards show tonight's figures. Choose Tonight in the ratings to see what she'll score and choose."
      </li>
      <li>
        <b>"Earn stars. "</b>
        "A night earns one if it meets all seven wishes, and she has enough to eat. Her best finished week is a record. You can give a week up by day, for no record."
      </li>
    </ul>
    <h3>"Touch"</h3>
    <p>
      "One finger drags if it starts on something that the tool in hand can drag from: any chamber but the cage with Move, or a peg or a gap with Wide, Narrow or Remove. From anywhere else, such as the wall at either side, it scrolls. Two fingers scroll and zoom from anywhere, and never remodel."
    </p>
    <h3>"Keys"</h3>
    <p>
      "On the board, the arrows go from peg to peg, Enter clicks, and Shift with an arrow drags."
    </p>
    <shortcuts.Sheet commands={commands.all}/>
  </dialog.Dialog>
}

import widgets/dialog
import widgets/shortcuts
import ./commands
import ./rules/batch { most_sheets }
import ./rules/junctions { sharp_angle }
import ./rules/play_sizes { PlaySize }
import ./rules/survey { merging_angle }

pub view HelpDialog(on.close) {
  <dialog.Dialog class="help light" aria-label="How to play" on.close={on.close()}>
    <div class="row">
      <h2>"How to play"</h2>
      <button class="end" on.click={on.close()}>"Close"</button>
    </div>
    <div class="columns">
      <div class="wide">
        <h3>"Scribble"</h3>
        <p>"Drag a pen across the mat. Overshoots are trimmed, and near misses are joined."</p>
        <p>"Enclose a block, and houses move in along its lanes and avenues."</p>
        <p>"To change a road's kind, trace it from junction to junction with another pen."</p>
        <h3>"Landmarks"</h3>
        <p>
          "With Landmark, tap a house or a shop to make it a school. Tap again for a fire station, then a hospital, and once more to give the ground back to houses. By keyboard, move onto it with the arrows and press Enter."
        </p>
        <p>
          "A landmark stays put while you draw and rub out, and houses make room for it. It only goes if a road or a new roundabout takes its room, or it's left with no way to a lane or an avenue. Only Undo brings it back."
        </p>
        <h3>"Where roads meet"</h3>
        <p>
          <b>"A shared stretch"</b>
          " is for a stroke that meets a road at under {merging_angle}°. They merge until they part again, with no bridge."
        </p>
        <p>
          <b>"A bridge"</b>
          " is for two roads that go right across each other, if one is a highway or the angle is under {sharp_angle}°. Cars can't turn there."
        </p>
        <p>
          <b>"A roundabout"</b>
          " is for joining a highway, for joining at under {sharp_angle}°, for three or more arms of avenue, and for five or more roads."
        </p>
        <p><b>"A crossing"</b>" is for the rest. Tap any junction to learn why it's there."</p>
        <h3>"Print it big enough to play on"</h3>
        <p>
          "Print has three play sizes. Lanes are {PlaySize.all.map(size => "{size.lane_mm()} mm wide for {size.label}").join(", ")}."
        </p>
        <p>
          "The sheets that hold your roads and houses are chosen at first. Tap a sheet to add or drop it, or drag across a rectangle. Pinch to zoom in on a phone. By keyboard, the arrows move, Space adds or drops, and Shift with the arrows chooses a rectangle. Just the town goes back to following the roads."
        </p>
        <p>
          "One go prints up to {most_sheets} sheets, after a guide. Trim each sheet's left and top margins, and glue it over its neighbors' flaps. Sheets from separate goes fit together, as long as the town hasn't changed."
        </p>
      </div>
      <div>
        <h3>"Keys"</h3>
        <p>"Tab to the mat, and the arrows move the pen. Enter puts it down and lifts it."</p>
        <shortcuts.Sheet commands={commands.all}/>
      </div>
    </div>
  </dialog.Dialog>
}

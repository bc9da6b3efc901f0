// The panel beside the map, which has a dial for every line.
import icons { Icon }
import ./dial { Dial }
import ./drawing { DrawButton }
import ./editor
import ./format { minutes_past }
import ./line_card { LineCard }
import ./score { Score }
import ./town_card { TownCard }

pub view Panel() {
  <aside class="panel">
    <hgroup>
      <h1>"Change at the Clock"</h1>
      <p>
        "Each petal is a crowd that's waiting for its next train. Turn the dials until the trains meet."
      </p>
    </hgroup>
    <Score/>
    <div class="dials">
      for line in editor.lines.lines {
        <div class.selected={line.livery == editor.selected?.livery}>
          <Dial line={line}/>
          <small>
            "{line.livery.title} " <span>{minutes_past(line.shift, line.frequency)}</span>
          </small>
        </div>
      }
    </div>
    <div class="tools">
      <DrawButton/>
      <button class="small" on.click={editor.scramble()}>
        <Icon name={icons.shuffle}/>"Scramble"
      </button>
      <button
        class="small"
        aria-label="Undo"
        title="Undo"
        disabled={not editor.can_undo}
        on.click={editor.undo_last()}
      >
        <Icon name={icons.undo_2}/>
      </button>
      <button
        class="small"
        aria-label="Redo"
        title="Redo"
        disabled={not editor.can_redo}
        on.click={editor.redo_last()}
      >
        <Icon name={icons.redo_2}/>
      </button>
      <button class="small" on.click={editor.start_over()}>
        <Icon name={icons.rotate_ccw}/>"Start over"
      </button>
    </div>
    if editor.selected is some(line) { <LineCard line={line}/> }
    if not drawing.is_drawing { <TownCard/> }
  </aside>
}

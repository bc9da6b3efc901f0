// The map: its canvas, the towns' names, and the controls that lie over it.
import extra/gestures
import extra/zoomable/buttons
import ../rules/region { Town }
import ./clock { ClockControls }
import ./drawing { Sketch }
import ./frames { Screen }
import ./grip { Grip }
import ./labels { TownLabel }
import ./pointing
import ./viewport

fn choose(town: Town?) {
  if not drawing.is_drawing {
    pointing.pin(town)
  } else if town is some(stop) {
    drawing.choose(stop)
  }
}

fn press_key(event: KeyEvent) {
  motion = gestures.key(event, F64(viewport.size.x), F64(viewport.size.y)) else return
  event.prevent_default()
  viewport.follow(motion)
}

pub view RegionMap() {
  <div class="map" on.wheel.prevent={viewport.follow(gestures.wheel(event, always_zooms: true))}>
    <Grip on.point={pointing.hover(value)} on.tap={choose(value)}>
      <Screen
        role="img"
        tabindex="0"
        aria-label="A map of the region's railway, with its trains and its crowds"
        on.keydown={press_key(event)}
        // Having these two makes the canvas hold on to a pointer from the moment that it's pressed.
        on.pointerdown={}
        on.pointermove={}
      />
    </Grip>
    if frames.has_gpu == false {
      <p class="alert no-gpu">"This map needs a browser that has WebGPU."</p>
    }
    for town in Town.all {
      // A name is a button, which hears for itself when it's pointed at or clicked. Its grip is
      // only there so that a stroke can start on it.
      <TownLabel town={town} on.choose={choose(town)}>
        <Grip name={town} is_active={drawing.is_drawing}/>
      </TownLabel>
    }
    <Sketch/>
    <ClockControls/>
    <buttons.Buttons
      can_zoom_in={viewport.placement.scale < viewport.most_zoom}
      can_zoom_out={viewport.placement != gestures.Placement {}}
      on.zoom={viewport.zoom_by(value)}
    />
  </div>
}

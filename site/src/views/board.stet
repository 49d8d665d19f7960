import browser
import ../helm
import ../paint/camera { Camera }
import ../paint/cloth
import ../paint/scene { Scene }
import ../pointer
import ../prose
import ../rules/evening { table_height, table_width }
import ../session

fn keep_cloth_painted(canvas: HTMLCanvasElement) {
  ResizeObserver(_ => {
    camera = Camera.of(canvas)
    if camera.prepare(canvas) is some(brush) { cloth.paint(brush, camera) }
  }).observe(canvas)
}

fn animate(canvas: HTMLCanvasElement) {
  is_still = Window.matches_media("(prefers-reduced-motion: reduce)")
  loop {
    now = await Window.next_frame()
    camera = Camera.of(canvas)
    brush = camera.prepare(canvas) else return
    scene.paint(brush, scene_for(camera, if is_still { 0.0 } else { now / 1000.0 }), session.game)
  }
}

fn scene_for(camera: Camera, seconds: F64) -> Scene {
  Scene {
    camera,
    seconds,
    time: session.time,
    is_running: session.is_running,
    selected: helm.drafted_ship,
    draft: helm.draft?.stops,
    pointer: pointer.place,
    hovered: pointer.hovered,
    dragged: pointer.dragged,
  }
}

pub view Board() {
  <div id="stage" class="stage">
    <div
      class="board"
      on.pointerdown={pointer.down(event)}
      on.pointermove={pointer.move(event)}
      on.pointerup={pointer.up(event)}
      // A tap may scroll the page, and the click that follows it would then land on the helm.
      on.touchend={event.prevent_default()}
      on.pointercancel={pointer.leave()}
      on.pointerleave={pointer.leave()}
    >
      <canvas id="cloth" aria-hidden="true" on.mount={keep_cloth_painted(element)}></canvas>
      <canvas
        id="table"
        role="img"
        aria-label="The dinner table"
        on.mount={await animate(element)}
      ></canvas>
      <DishButtons/>
    </div>
  </div>
}

// The board handles pointers itself, so these heed only a click that comes from the keyboard.
view DishButtons() {
  for dish in session.game.dishes() {
    place = session.game.ports[dish].place
    <button
      class="plain dish"
      aria-label={dish.town}
      data-tip={prose.about(dish)}
      data-tip-side="top"
      style.--x="{100.0 * place.x / table_width}%"
      style.--y="{100.0 * place.y / table_height}%"
      on.click={if event.click_count == 0 { helm.pick_dish(dish) }}
    ></button>
  }
}

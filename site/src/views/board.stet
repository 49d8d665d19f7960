import browser
import ../paint/camera { Camera }
import ../paint/cloth
import ../paint/scene { Scene }
import ../session

fn keep_cloth_painted(canvas: HTMLCanvasElement) {
  ResizeObserver(_ => {
    camera = Camera.of(canvas)
    if camera.prepare(canvas) is some(brush) { cloth.paint(brush, camera) }
  }).observe(canvas)
}

fn animate(canvas: HTMLCanvasElement) {
  loop {
    _ = await Window.next_frame()
    camera = Camera.of(canvas)
    brush = camera.prepare(canvas) else return
    scene.paint(brush, Scene { camera, time: session.time }, session.game)
  }
}

pub view Board() {
  <div class="stage">
    <div class="board">
      <canvas id="cloth" aria-hidden="true" on.mount={keep_cloth_painted(element)}></canvas>
      <canvas
        id="table"
        role="img"
        aria-label="The dinner table"
        on.mount={await animate(element)}
      ></canvas>
    </div>
  </div>
}

import browser
import ../paint/camera { Camera }
import ../paint/cloth

fn keep_cloth_painted(canvas: HTMLCanvasElement) {
  ResizeObserver(_ => {
    camera = Camera.of(canvas)
    if camera.prepare(canvas) is some(brush) { cloth.paint(brush, camera) }
  }).observe(canvas)
}

pub view Board() {
  <div class="stage">
    <div class="board">
      <canvas id="cloth" aria-hidden="true" on.mount={keep_cloth_painted(element)}></canvas>
    </div>
  </div>
}

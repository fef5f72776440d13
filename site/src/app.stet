import browser

import ./camera { Camera }
import ./cord { Cord }
import ./geometry { spot }
import ./paint/scene

var toy = Cord()

fn animate(canvas: HTMLCanvasElement) {
  pen = canvas.get_context("2d") else return
  stage = spot(F64(canvas.client_width), F64(canvas.client_height))
  canvas.width = canvas.client_width
  canvas.height = canvas.client_height
  var view = Camera(@toy, stage)
  loop {
    _ = await Window.next_frame()
    @toy.run(4)
    view.follow(@toy, 1.0 / 60.0, false)
    scene.paint(pen, @toy, view, 1.0)
  }
}

view Page() {
  <main>
    <canvas
      role="img"
      aria-label="A wall phone and its cord"
      on.mount={await animate(element)}
    ></canvas>
    <button on.click={@toy.twirl(:left)}>"Twirl left"</button>
    <button on.click={@toy.twirl(:right)}>"Twirl right"</button>
    <button on.click={@toy.carry_to(cord.together)}>"Bring together"</button>
    <button on.click={@toy.carry_to(spot(3000.0, 400.0))}>"Pull straight"</button>
    <button on.click={@toy.let_go()}>"Let it hang"</button>
  </main>
}

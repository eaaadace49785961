// Downloads a picture of the paper. It's drawn afresh, so the one in the window is untouched.
import browser
import ./picture { draw_still }
import ./scene { Scene }

const longer_side = 2400

// The scene has the whole stain.
pub action save(scene: Scene) {
  overlap if running

  (width, height) = size_for(Window.size())
  pixels = await draw_still(width, height, scene).read()
  canvas = OffscreenCanvas(width, height)
  pen = canvas.get_context("2d") else panic("a new canvas has a 2D context")
  pen.put_image_data(ImageData(Uint8ClampedArray(Uint32Array(pixels).buffer), width), 0, 0)
  png = await canvas.convert_to_blob(type: "image/png")
  Files.download(File([png], "what-the-drop-leaves.png", type: "image/png"))
}

fn size_for(shape: (Int, Int)) -> (Int, Int) {
  (width, height) = shape
  longer = max(max(width, height), 1)
  (scaled(width, longer), scaled(height, longer))
}

fn scaled(side: Int, longer: Int) -> Int { max((side * longer_side + longer / 2) / longer, 1) }

expect size_for((640, 400)) == (2400, 1500) and size_for((400, 640)) == (1500, 2400)
expect size_for((5120, 2880)) == (2400, 1350) and size_for((390, 844)) == (1109, 2400)
expect size_for((9000, 1)) == (2400, 1)

// Draws the world. The paper and the stain are kept from frame to frame, since they change little.
import browser
import gpu
import graphics { Extent, Frame, RenderPass, Sampler, Texture, create_texture_by_drawing }
import shading { Camera2d, Rgb, Rgba, Vec2, transparent, white }
import ./camera
import ./cursor { Cursor, no_cursor }
import ./ink { haze_shrink }
import ./lens
import ./paper
import ./scene { Dot, Scene }

const plain = Sampler { repeats: false, mipmaps: false }

pub type Picture { camera: Camera2d, paper: Texture, stain: Layer, draft: Layer }

// What some specks absorb.
type Layer { grains: Texture, haze: Texture }

fn Layer.new(width: Extent, height: Extent) -> Layer {
  Layer {
    grains: blank(width, height),
    haze: blank(extent(width / haze_shrink), extent(height / haze_shrink)),
  }
}

fn Layer.clear(self) {
  @grains.redraw(transparent, (edit _) => {})
  @haze.redraw(transparent, (edit _) => {})
}

pub fn Picture.new(across: Int, down: Int) -> Picture {
  (width, height) = (extent(across), extent(down))
  view = camera.for_window(F32(width) / F32(height))
  bare = create_texture_by_drawing(width, height, transparent, (edit pass) => {
    pass.camera = view
    pass.fill(pixel => paper.color_at(pixel.position_2d()))
  }, sampler: plain)

  Picture { camera: view, paper: bare, stain: Layer(width, height), draft: Layer(width, height) }
}

pub fn Picture.fits(self, canvas: HTMLCanvasElement) -> Bool {
  @paper.width == extent(canvas.width) and @paper.height == extent(canvas.height)
}

fn Picture.keep_up(edit self, scene: Scene) {
  if scene.starts_bare {
    @stain.clear()
    @draft.clear()
  }

  @add(@stain, scene.settled, 1)
  @add(@stain, scene.lifted, -1)
  if scene.draft == :absent { return }

  @add(@draft, scene.drafted, 1)
  @add(@draft, scene.lifted, -1)
  if scene.draft == :finished {
    swap(edit @stain, edit @draft)
    @draft.clear()
  }
}

fn Picture.add(self, layer: Layer, specks: [Dot], strength: F32) {
  if specks.is_empty() { return }
  dots = gpu.Buffer.of(specks)
  layer.grains.redraw(none, (edit pass) => {
    pass.camera = @camera
    ink.draw_grains(edit pass, dots, @pixel_size(), strength)
  })

  layer.haze.redraw(none, (edit pass) => {
    pass.camera = @camera
    ink.draw_haze(edit pass, dots, 220, strength * 0.2)
  })
}

pub fn Picture.draw(edit self, canvas: HTMLCanvasElement, scene: Scene, cursor: Cursor) {
  @keep_up(scene)

  var frame = Frame.new(canvas)
  afloat = gpu.Buffer.of(scene.afloat)
  (width, height) = (@stain.haze.width, @stain.haze.height)
  wet = Layer {
    grains: frame.render_to_texture(frame.width, frame.height, transparent, (edit pass) => {
      @draw_wet_grains(edit pass, afloat)
    }),
    haze: frame.render_to_texture(width, height, transparent, (edit pass) => {
      @draw_wet_haze(edit pass, afloat)
    }),
  }

  frame.render_to_screen(white, (edit pass) => {
    @draw_sheet(edit pass, scene, wet, cursor)
    @draw_cursor(edit pass, cursor)
  })
}

// The same with no cursor, on a texture that can be read back. The scene has the whole stain.
pub fn draw_still(across: Int, down: Int, scene: Scene) -> Texture {
  var picture = Picture(across, down)
  picture.keep_up(scene)

  // No draft will be needed, so its layer can take what's afloat.
  (wet, afloat) = (picture.draft, gpu.Buffer.of(scene.afloat))
  wet.grains.redraw(none, (edit pass) => picture.draw_wet_grains(edit pass, afloat))
  wet.haze.redraw(none, (edit pass) => picture.draw_wet_haze(edit pass, afloat))
  create_texture_by_drawing(extent(across), extent(down), transparent, (edit pass) => {
    picture.draw_sheet(edit pass, scene, wet, no_cursor)
  }, sampler: plain)
}

fn Picture.draw_wet_grains(self, edit pass: RenderPass, afloat: gpu.Buffer<Dot>) {
  pass.camera = @camera
  ink.draw_grains(edit pass, afloat, @pixel_size(), 0.6)
}

fn Picture.draw_wet_haze(self, edit pass: RenderPass, afloat: gpu.Buffer<Dot>) {
  pass.camera = @camera
  ink.draw_haze(edit pass, afloat, 520, 0.8)
}

fn Picture.draw_sheet(self, edit pass: RenderPass, scene: Scene, wet: Layer, cursor: Cursor) {
  (pools, rims) = (gpu.Buffer.of(scene.pools), gpu.Buffer.of(scene.rims))
  pass.camera = @camera
  pass.fill(pixel => @painted(pixel.uv, transparent))
  pass.draw_quads(pools, :premultiplied, lens.quad, (pixel, pool) => {
    surface = lens.surface(pool, rims, pixel.position_2d(), cursor.ripple(pixel.position_2d()))
    uv = (pixel.position_2d() - @camera.top_left) / @camera.size
    afloat_here = wet.grains.sample(uv) + wet.haze.sample(uv) * surface.tinting()
    surface.color(@painted(uv, afloat_here), @pixel_size())
  })
}

fn Picture.draw_cursor(self, edit pass: RenderPass, cursor: Cursor) {
  one = gpu.Buffer.of([cursor])
  pass.draw_quads(one, :alpha, it => it.air_quad(), (pixel, it) => it.air(pixel.position_2d()))
  pass.draw_quads(
    one,
    :alpha,
    it => it.outline_quad(),
    (pixel, it) => it.outline(pixel.position_2d(), @pixel_size()),
  )
}

// The paper's color under its stain, and under whatever floats above that.
fn Picture.painted(self, uv: Vec2, afloat: Rgba) -> Rgb {
  dried = @stain.grains.sample(uv) + @stain.haze.sample(uv)
  @paper.sample(uv).rgb() * ink.transmitted(dried + afloat)
}

fn Picture.pixel_size(self) -> F32 { @camera.size.y / F32(@paper.height) }

fn blank(width: Extent, height: Extent) -> Texture {
  create_texture_by_drawing(width, height, transparent, (edit _) => {}, sampler: plain)
}

fn extent(pixels: Int) -> Extent { pixels.clamp(1, 8192) }

// What a picture shows, given the scenes that it was sent. The world's claims about its scenes are
// in these terms. None of this runs, and it shares no code with picture.stet.
import ./drafting { Drafter, drafting_time }
import ./scene { Dot, Scene, pack }
import ./speck { Speck }

// The stain as it's shown, and the hidden draft that's to replace it.
pub spec data Layers { shown: Patches = Patches {}, draft: Patches = Patches {} }

// The specks that a layer has been told to draw and to rub out, since it was bare paper.
// `smudged_for` counts the milliseconds since the first was rubbed out.
pub spec data Patches { drawn: List<Dot> = [], rubbed_out: List<Dot> = [], smudged_for: Int = 0 }

// What a picture does with a scene.
pub spec fn after_scene(before: Layers, scene: Scene, gap: Int) -> Layers {
  layers = if scene.starts_bare { Layers {} } else { before }
  shown = patched(layers.shown, scene.settled, scene.lifted, gap)
  draft = patched(layers.draft, scene.drafted, scene.lifted, gap)
  match scene.draft {
    :absent => Layers { shown, draft: layers.draft }
    :under_way => Layers { shown, draft }
    :finished => Layers { shown: draft }
  }
}

pub spec fn patched(patches: Patches, drawn: [Dot], rubbed_out: [Dot], gap: Int) -> Patches {
  Patches {
    drawn: patches.drawn + drawn,
    rubbed_out: patches.rubbed_out + rubbed_out,
    smudged_for: if patches.rubbed_out.is_empty() { 0 } else { patches.smudged_for + gap },
  }
}

// A smudged picture has a draft under way, which will match it and be finished in time.
pub spec fn is_on_course(drafter: Drafter, sent: Layers) -> Bool {
  (shown, draft) = (sent.shown, sent.draft)
  if drafter.time_left == 0 {
    return shown.rubbed_out.is_empty() and draft == Patches {} and not drafter.is_smudged
  }

  drafter.is_smudged == not draft.rubbed_out.is_empty()
    and 0 <= draft.smudged_for <= drafting_time - drafter.time_left
    and 0 <= shown.smudged_for <= 2500 - drafter.time_left
    and every dot: Dot {
      showing(draft, dot) + drafter.to_draw.count_of(dot) == showing(shown, dot)
    }
}

spec fn showing(patches: Patches, dot: Dot) -> Int {
  patches.drawn.count_of(dot) - patches.rubbed_out.count_of(dot)
}

pub spec fn adds_up_to(patches: Patches, specks: [Speck]) -> Bool {
  every dot: Dot { showing(patches, dot) == specks.map(pack).count_of(dot) }
}

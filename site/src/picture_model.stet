// What a picture shows, given the scenes that it was sent. The world's claims about its scenes are
// in these terms. None of this runs, and it shares no code with picture.stet.
import ./drafting { Drafter, drafting_time }
import ./scene { Dot, Scene, to_dot }
import ./speck { Speck }

// The stain as it's shown, and the hidden draft that's to replace it.
pub spec data Drawings { shown: Drawing = Drawing {}, draft: Drawing = Drawing {} }

// The specks that one drawing has been told to draw and to rub out, since it was bare paper.
// `smudged_for` counts the milliseconds since the first was rubbed out.
pub spec data Drawing { drawn: List<Dot> = [], rubbed_out: List<Dot> = [], smudged_for: Int = 0 }

// What a picture does with a scene.
pub spec fn after_scene(before: Drawings, scene: Scene, gap: Int) -> Drawings {
  start = if scene.starts_bare { Drawings {} } else { before }
  shown = drawn_on(start.shown, scene.settled, scene.lifted, gap)
  draft = drawn_on(start.draft, scene.drafted, scene.lifted, gap)
  match scene.draft {
    :absent => Drawings { shown, draft: start.draft }
    :under_way => Drawings { shown, draft }
    :finished => Drawings { shown: draft }
  }
}

pub spec fn drawn_on(drawing: Drawing, drawn: [Dot], rubbed_out: [Dot], gap: Int) -> Drawing {
  Drawing {
    drawn: drawing.drawn + drawn,
    rubbed_out: drawing.rubbed_out + rubbed_out,
    smudged_for: if drawing.rubbed_out.is_empty() { 0 } else { drawing.smudged_for + gap },
  }
}

// A smudged picture has a draft under way, which will match it and be finished in time.
pub spec fn is_on_course(drafter: Drafter, sent: Drawings) -> Bool {
  (shown, draft) = (sent.shown, sent.draft)
  if drafter.time_left == 0 {
    return shown.rubbed_out.is_empty() and draft == Drawing {} and not drafter.is_smudged
  }

  drafter.is_smudged == not draft.rubbed_out.is_empty()
    and 0 <= draft.smudged_for <= drafting_time - drafter.time_left
    and 0 <= shown.smudged_for <= 2500 - drafter.time_left
    and every dot: Dot {
      showing(draft, dot) + drafter.to_draw.count_of(dot) == showing(shown, dot)
    }
}

spec fn showing(drawing: Drawing, dot: Dot) -> Int {
  drawing.drawn.count_of(dot) - drawing.rubbed_out.count_of(dot)
}

pub spec fn adds_up_to(drawing: Drawing, specks: [Speck]) -> Bool {
  every dot: Dot { showing(drawing, dot) == specks.map(to_dot).count_of(dot) }
}

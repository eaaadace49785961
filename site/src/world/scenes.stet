// The feed of scenes, which tell the page what to draw.
part of world

// If the picture `is_fresh`, it has only bare paper, and so it's given the whole stain. So is one
// that shows another sheet.
export fn World.next_scene(edit self, is_fresh: Bool, gap: Gap) -> Scene {
  claim never panics except [too_many_drops]
  claim terminates
  claim @sent == after_scene(if is_fresh { Drawings {} } else { old @sent }, result, gap)
  claim adds_up_to(@sent.shown, @sheet.stain.specks)
  claim result.afloat == @sheet.drops.flat_map(drop => drop.specks.map(to_dot))
  claim identical(@sheet, old @sheet)

  if is_fresh or @unseen.starts_bare {
    @sent = proof_only(Drawings {})
    @drafter = Drafter()
    @unseen = Scene { starts_bare: true, settled: @sheet.stain.specks.map(to_dot) }
  }

  var scene = replace(edit @unseen, Scene {})
  for drop in @sheet.drops { scene.add(drop) }
  @drafter.advance(edit scene, @sheet.stain.specks, gap)
  @sent = proof_only(after_scene(@sent, scene, gap))
  scene
}

// All that's on the sheet, for a picture of its own.
export fn World.whole_scene(self) -> Scene {
  claim never panics except [too_many_drops]
  claim terminates
  claim result.settled == @sheet.stain.specks.map(to_dot) and result.lifted.is_empty()
  claim result.afloat == @sheet.drops.flat_map(drop => drop.specks.map(to_dot))

  var scene = Scene { settled: @sheet.stain.specks.map(to_dot) }
  for drop in @sheet.drops { scene.add(drop) }
  scene
}

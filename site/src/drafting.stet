// A GPU's sums round on a dark pile, so rubbing a speck out may leave a trace. After each lift, the
// stain is therefore drawn afresh on a hidden draft, which then takes the picture's place. It's
// drawn a little in each scene, so that no frame is slow.
import ./scene { Dot, Gap, Scene, to_dot }
import ./speck { Speck }

// In milliseconds. A speck that's lifted just after a draft is begun has to wait for the next one.
pub const drafting_time = 1000

// `to_draw` has the specks that the draft still lacks. There's no draft if `time_left` is 0.
pub type Drafter {
  pub readonly to_draw: List<Dot>,
  pub readonly time_left: Size,
  pub readonly is_smudged: Bool,
}

pub fn Drafter.new() -> Drafter { Drafter { to_draw: [], time_left: 0, is_smudged: false } }

// Adds the draft's next share to a scene that has brought the picture up to date with this stain.
pub fn Drafter.advance(edit self, edit scene: Scene, stain: [Speck], gap: Gap) {
  // A draft is never begun again before it's finished, or steady soaking would put it off for ever.
  if not scene.lifted.is_empty() { @is_smudged = true }
  if @time_left > 0 {
    @to_draw.extend(scene.settled)
    spent = min(gap, @time_left)
    share = if spent == @time_left { @to_draw.size } else { @to_draw.size / @time_left * spent }
    scene.drafted = @to_draw[..share].list()
    @to_draw.remove_range(0, share)
    @time_left -= spent
    scene.draft = if @time_left == 0 { :finished } else { :under_way }
  }

  if @time_left == 0 and @is_smudged {
    self = Drafter { to_draw: stain.map(to_dot), time_left: drafting_time, is_smudged: false }
  }
}

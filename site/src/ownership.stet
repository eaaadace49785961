// Which tab the kept painting belongs to. It's the one that had the latest act, which is a step, an
// Undo or a Redo.

// The time of the latest act in any tab is noted here, where it outlasts that tab.
const act_key = "latest-act"

// The time of this tab's latest act, until it gives way to another tab.
var acted_at: Moment? = none

// A new act comes after every earlier one, even if the clock has been set back.
pub fn take_over() {
  now = Clock.now()
  @acted_at = if noted_act() is some(noted) and noted >= now { noted + 1ms } else { now }
  _ = note_act()
}

// Whether this tab has had an act, and no other tab has noted a later one.
pub fn is_keeper() -> Bool {
  own = @acted_at else return false
  noted = noted_act() else return true
  noted.ms() <= own.ms()
}

// Forgets this tab's act, so that it can't count again. Returns false if there was none.
pub fn give_way() -> Bool { replace(edit @acted_at, none) is not none }

// Returns false if other tabs can't be told of this one's act.
pub fn note_act() -> Bool {
  own = @acted_at else return false
  noted_act()?.ms() == own.ms() or Storage.set(:device, act_key, "{own.ms()}")
}

fn noted_act() -> Moment? {
  Moment.checked_from_ms(try (try Storage.get(:device, act_key)).to_int())
}

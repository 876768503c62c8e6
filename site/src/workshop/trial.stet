// Trying the draft. source.stet says what's kept of a trial, and use_gap.stet offers its gap.
import ../game
import ../navigation
import ./bench

pub fn begin() {
  if not bench.faults.is_empty() { return }
  game.begin(:trial(bench.current.design.start() else panic("a sound design has both twins")))
}

// Another tab may edit the draft during a trial.
task leave_outdated_trial {
  run while game.source is :trial(start) and bench.current.design.start() != start

  navigation.open_workshop()
}

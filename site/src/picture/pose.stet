// Where the hamster is drawn, partway through a beat of the night.
import ../rules/grid { Peg }
import ../rules/plan { Plan }
import ../rules/trail { Act, Trail }
import ./critter { Gait }
import ./layout

// `facing` is 1 for right and -1 for left, and `tilt` is in degrees.
pub data Pose { x: F64, y: F64, facing: Int, tilt: Int, is_squeezed: Bool, gait: Gait }

// How long an act takes on the screen.
pub table seconds_for(act: Act) -> F64 {
  :crawl         => 0.27
  :sniff         => 0.5
  :stuck(_)      => 1.2
  :run or :sleep => 1.8
  else           => 0.75
}

pub table thought_for(act: Act) -> Str? {
  :sniff      => "sniff"
  :stuck(_)   => "oof!"
  :detour     => "hmph"
  :drop(_, _) => "ptoo"
  :eat(_)     => "nom"
  :run        => "whee!"
  :relieve    => "ahh"
  else        => none
}

// `part` is how much of the beat has gone by, from 0 to 1.
pub fn at(steps: Trail, index: Int, part: F64) -> Pose {
  beat = steps.beats[index]
  (from, to, along, gait) = match beat.act {
    :crawl => (steps.beats[index - 1].at, beat.at, part, Gait.scurrying)
    :stuck(next) => (beat.at, next, shove(steps.plan, beat.at, part), Gait.straining)
    :run => (beat.at, beat.at, 0.0, Gait.scurrying)
    else => (beat.at, beat.at, 0.0, Gait.busy)
  }

  // She climbs from a chamber's floor to the mouth of a tube in the first third of the way.
  sag = sag_at(steps.plan, from) * max(1.0 - 3.0 * along, 0.0)
    + sag_at(steps.plan, to) * max(3.0 * along - 2.0, 0.0)
  facing = if to.column != from.column {
    to.column - from.column
  } else {
    last_facing(steps, index)
  }

  Pose {
    x: between(layout.x(from), layout.x(to), along),
    y: between(layout.y(from), layout.y(to), along) + sag,
    facing,
    tilt: 90 * (to.row - from.row) * facing,
    is_squeezed: gait != :straining and is_in_narrow(steps.plan, from, to, along),
    gait,
  }
}

fn between(from: Int, to: Int, along: F64) -> F64 { F64(from) + F64(to - from) * along }

// She pushes her nose into the tube, strains for a while, and backs out.
fn shove(built: Plan, peg: Peg, part: F64) -> F64 {
  reach = if built.chamber_at(peg) is none { 0.1 } else { 0.3 }
  reach * min(5.0 * min(part, 1.0 - part), 1.0)
}

fn sag_at(built: Plan, peg: Peg) -> F64 {
  if built.chamber_at(peg) is none { 0.0 } else { 17.0 }
}

fn last_facing(steps: Trail, index: Int) -> Int {
  for i in reverse 1..=index {
    turn = steps.beats[i].at.column - steps.beats[i - 1].at.column
    if turn != 0 { return turn }
  }

  1
}

fn is_in_narrow(built: Plan, from: Peg, to: Peg, along: F64) -> Bool {
  if 0.25 < along < 0.75 { return built.tube_between(from, to) == :narrow }
  peg = if along < 0.5 { from } else { to }
  built.chamber_at(peg) is none and not built.tubes_at(peg).has(:wide)
}

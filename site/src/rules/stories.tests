import ./grid
import ./helpers
import ./home { Change, Home }
import ./night { Night }
import ./sketch
import ./wishes

// One home that each hamster will agree to.
table solution(hamster: Hamster) -> Str {
  :biscuit => ". . .\n\n. T-S\n  #\n. H=C\n    |\n. . W-B"
  :pip     => "\n\nP=T\n#\nC W\n| |\nS-H"
  :duchess => "\n\n. . . . . B\n          #\n. . . W-C=N\n      |\n. . S-L"
  :pepper  => "\n\n. T C\n  | #\n. H-N-W\n  | #\n. L P"
  :waffles => ". . . B=T\n      #\n. . . C\n      |\n. . . N-W\n      |\n. S-H-L"
  :clover  => "\n\n. B-L W-P\n  |   |\nH=T=C-S\n#\nN"
}

// Takes everything down, and builds the solution by the changes that a player can make.
fn rebuild(edit built: Home) {
  wanted = sketch.read(solution(built.hamster))
  for chamber in built.plan.chambers.keys() {
    built.apply(if chamber == :cage { :scrub(chamber) } else { :take_down(chamber) })
  }

  for gap in grid.gaps { built.apply(:lift(gap)) }
  for chamber, peg in wanted.chambers { built.apply(:hang(chamber, peg)) }
  for gap, bore in wanted.tubes { built.apply(:lay(gap, bore)) }
  if built.spare_blankets() > 0 { built.apply(:cover(built.signs.bed, true)) }
}

fn play(edit built: Home) -> Night {
  for chamber in built.story().chambers { built.apply(:scoop(chamber)) }
  built.lights_out()
  helpers.last_night(built)
}

test "each first try fits its kit, and doesn't get the owner's way" {
  for hamster in Hamster.all {
    var built = Home(hamster)
    expect Bore.all.all(bore => built.spare_tubes(bore) >= 0)
    expect built.plan.chambers.all((chamber, _) => built.story().chambers.has(chamber))
    last = play(edit built)
    fixed = built.story().fixed
    expect fixed.is_empty() or fixed.any(role => last.choice.of(role) != built.signs.of(role))
  }
}

fn solved(hamster: Hamster) -> (Home, Night) {
  var built = Home(hamster)
  _ = play(edit built)
  rebuild(edit built)

  // She sulks for the first night, because her nest was taken down.
  _ = play(edit built)
  last = play(edit built)
  for role in Role.all {
    if not built.story().fixed.has(role) { built.apply(:sign(role, last.choice.of(role))) }
  }

  (built, last)
}

test "every hamster can be brought to agree" {
  for hamster in Hamster.all {
    (built, last) = solved(hamster)
    expect wishes.is_agreed(built, last)
  }
}

test "any change to the plan calls for another night, until it's put back" {
  for hamster in Hamster.all {
    (built, last) = solved(hamster)
    for (change, reverse_it) in remodelings(built) {
      var changed = copy built
      changed.apply(change)
      expect wishes.are_seven_met(changed, last) and not wishes.is_agreed(changed, last)
      changed.apply(reverse_it)
      expect wishes.is_agreed(changed, last)
    }
  }
}

// One change of each kind that the kit allows, with the change that puts it back.
fn remodelings(built: Home) -> List<(Change, Change)> {
  (bed, toilet, gap) = (built.signs.bed, built.signs.toilet, built.plan.tubes.keys()[0])
  (bed_peg, bore) = (built.plan.chambers[bed], built.plan.tubes[gap])
  var found: List<(Change, Change)> = [
    (:lift(gap), :lay(gap, bore)),
    (:hang(bed, helpers.peg("F1")), :hang(bed, bed_peg)),
    (:hang(bed, built.plan.chambers[toilet]), :hang(bed, bed_peg)),
    (:take_down(toilet), :hang(toilet, built.plan.chambers[toilet])),
  ]
  if built.plan.covered.has(bed) { found.push((:cover(bed, false), :cover(bed, true))) }

  other: Bore = if bore == :wide { :narrow } else { :wide }
  if built.spare_tubes(other) > 0 { found.push((:lay(gap, other), :lay(gap, bore))) }
  found
}

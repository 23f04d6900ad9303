// Which guess is costing her pole sections.
import ./mast { Line, max_sections }
import ./obstacle { Obstacle }

// `sections` is the mast that would do if the obstacle were no taller than its shortest estimate.
pub data Doubt { obstacle: Obstacle, sections: Int }

// The obstacle to go and measure, if any one of them could shorten the mast or unblock the link.
pub fn worth_measuring(line: Line, obstacles: [Obstacle]) -> Doubt? {
  doubted = try line.worst_of(obstacles)
  hoped =
    obstacles.map(it => if it == doubted { Obstacle { ..it, tallest: it.shortest } } else { it })
  sections = line.sections_needed(hoped)
  if sections > max_sections or sections == line.sections_needed(obstacles) { return none }
  Doubt { obstacle: doubted, sections }
}

test "measuring is only suggested where it could help" {
  // Halfway, 7 m is clear, and each section lifts the cigar by 0.75 m.
  line = Line { roof: 1000, relay: 1000, ground: List.filled(601, 0) }
  vague = Obstacle { kind: :trees, distance: 300, shortest: 7, tallest: 10 }
  expect worth_measuring(line, [vague]) == Doubt { obstacle: vague, sections: 0 }
  expect worth_measuring(line, [Obstacle { ..vague, shortest: 8, tallest: 8 }, vague])?.sections
    == 2
  expect worth_measuring(line, [vague, Obstacle { ..vague, shortest: 10 }]) is none
  expect worth_measuring(line, [Obstacle { ..vague, shortest: 12, tallest: 30 }]) is none
  expect worth_measuring(line, []) is none
}

// Which guess is costing her pole sections.
import ./mast { Line, max_sections, passes_over, will_do }
import ./obstacle { Obstacle }

// `sections` is the mast that would do if the obstacle were no taller than its shortest estimate.
pub data Doubt { obstacle: Obstacle, sections: Int }

// The obstacle to go and measure, if any one of them could shorten the mast or unblock the link.
pub fn worth_measuring(line: Line, obstacles: [Obstacle]) -> Doubt? {
  // The mast that's promised could be built, is too short as things stand, and would then do.
  claim if result is some(doubt) {
    obstacles.has(doubt.obstacle)
      and 0 <= doubt.sections <= 6
      and not will_do(line, obstacles, doubt.sections)
      and will_do(line, obstacles.filter(it => it != doubt.obstacle), doubt.sections)
      and every meter in doubt.obstacle.distance..=doubt.obstacle.far_edge() {
        passes_over(line, doubt.sections, meter, doubt.obstacle.shortest)
      }
  }

  doubted = try line.worst_of(obstacles)
  hoped =
    obstacles.map(it => if it == doubted { Obstacle { ..it, tallest: it.shortest } } else { it })
  sections = line.sections_needed(hoped)
  if sections > max_sections or sections >= line.sections_needed(obstacles) { return none }
  Doubt { obstacle: doubted, sections }
}

test "measuring is only suggested where it could help" {
  // Halfway, 7 m is clear, and each section lifts the cigar by 0.75 m.
  line = Line { roof: 1000, relay: 1000, ground: List.filled(601, 0) }
  vague = Obstacle { kind: :trees, distance: 300, shortest: 7, tallest: 10 }
  expect worth_measuring(line, [vague]) == Doubt { obstacle: vague, sections: 0 }
  expect worth_measuring(line, [Obstacle { ..vague, shortest: 8, tallest: 8 }, vague])?.sections
    == 2
  expect worth_measuring(line, [vague, Obstacle { ..vague, shortest: 10 }]) is none
  expect worth_measuring(line, [Obstacle { ..vague, shortest: 12, tallest: 30 }]) is none
  expect worth_measuring(line, []) is none
}

type Meters = Int where 1 <= it <= 599
type Low = Int where 1 <= it <= 14

test "the tip is the best that measuring any one obstacle could do" (
  guesses: [(Meters, u8, Low, Low); 3],
) {
  line = Line { roof: 1000, relay: 1000, ground: List.filled(601, 0) }
  obstacles = guesses.map(((distance, deep, a, b)) => {
    depth = min(Int(deep), 599 - distance)
    Obstacle { kind: :trees, distance, depth, shortest: min(a, b), tallest: max(a, b) }
  })

  var best = line.sections_needed(obstacles)
  for one in obstacles {
    measured = obstacles.filter(it => it != one) + [Obstacle { ..one, tallest: one.shortest }]
    best = min(best, line.sections_needed(measured))
  }

  can_help = best <= 6 and best < line.sections_needed(obstacles)
  expect worth_measuring(line, obstacles)?.sections == if can_help { some(best) } else { none }
}

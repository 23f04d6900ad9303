// The parts of the plan that never change, as SVG paths. The build works them out.
import random
import ../rules/landmarks { Landmark }
import ../rules/obstacle { Kind }
import ../rules/plan
import ../rules/terrain
import ./contours
import ./shapes { Point, closed_path, open_path }

pub data Contour { key level: Int, path: Text }

pub const contour_lines: List<Contour> = List.filled_by(12, i => contour(415 + 5 * i))
pub const river: Text = river_path()
pub const woods: Text = symbols(:trees)
pub const ridges: Text = symbols(:ridge)
pub const buildings: Text = symbols(:building)

pub const roads = """
  M-10 1090C250 1040 450 1170 700 1150S1000 1110 1190 1030S1420 1010 1560 1080
  S2050 980 2300 980S2700 1020 3010 1050
  M1380 1000C1400 850 1290 700 1330 580S1270 370 1150 320
  M1560 1080C1700 1150 1720 1250 1690 1380S1560 1520 1500 1610
  M2480 985C2500 800 2620 700 2700 450
  M400 1118C330 950 250 760 320 580
  M1330 580C1600 560 1900 560 2030 290
  """

fn contour(level: Int) -> Contour {
  Contour { level, path: contours.outlines(F64(level)).map(it => closed_path(it, 0)).join("") }
}

fn river_path() -> Text {
  open_path(List.filled_by(plan.width / 20 + 1, i => {
    Point { x: F64(i * 20), y: terrain.river_y(F64(i * 20)) }
  }))
}

fn symbols(kind: Kind) -> Text {
  var path = ""
  for landmark in Landmark.all.filter(it => it.kind == kind) {
    for point in scatter(landmark) {
      path.add("M{point.x.round()} {point.y.round()}{symbol(kind)}")
    }
  }

  path
}

table symbol(kind: Kind) -> Str {
  :trees    => "m-13 0a13 13 0 1 0 26 0a13 13 0 1 0-26 0"
  :ridge    => "m-18 10l18-26l18 26z"
  :building => "m-12-9h24v18h-24z"
}

// Points over a landmark, in staggered rows that are shaken a little to look drawn by hand.
fn scatter(landmark: Landmark) -> List<Point> {
  var rng = random.new(7), points = List<Point>()
  for row in -8..=8 {
    for column in -8..=8 {
      x = landmark.x + 34.0 * F64(column) + 17.0 * F64(row % 2) + 9.0 * (rng.float() - 0.5)
      y = landmark.y + 27.0 * F64(row) + 9.0 * (rng.float() - 0.5)
      if landmark.covers(x, y) { points.push(Point { x, y }) }
    }
  }

  points
}

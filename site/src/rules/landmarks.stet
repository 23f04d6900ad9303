// The woods, ridges and buildings that are marked on the plan.
import ./obstacle { Height, Kind }

// Each covers an ellipse, whose radii are `across` and `down`. All the figures are in meters.
pub table Landmark | label: Str | kind: Kind | x: F64 | y: F64 | across: F64 | down: F64
    | shortest: Height | tallest: Height {
  pujol_pines     | "The Pujol pines"   | :trees    | 1850.0 | 1330.0 | 85.0  | 130.0 | 14 | 20
  north_oaks      | "The north oaks"    | :trees    | 1590.0 | 360.0  | 210.0 | 130.0 | 10 | 15
  river_poplars   | "The river poplars" | :trees    | 1960.0 | 770.0  | 230.0 | 55.0  | 18 | 25
  west_poplars    | "The west poplars"  | :trees    | 520.0  | 830.0  | 190.0 | 55.0  | 15 | 21
  cork_wood       | "The cork wood"     | :trees    | 280.0  | 1310.0 | 190.0 | 120.0 | 8  | 13
  olive_grove     | "The olive grove"   | :trees    | 930.0  | 620.0  | 150.0 | 75.0  | 4  | 6
  east_pines      | "The east pines"    | :trees    | 2450.0 | 540.0  | 130.0 | 110.0 | 12 | 17
  almond_trees    | "The almond trees"  | :trees    | 1620.0 | 1270.0 | 70.0  | 45.0  | 5  | 7
  crow_crag       | "Crow Crag"         | :ridge    | 620.0  | 330.0  | 130.0 | 45.0  | 5  | 9
  shepherds_ridge | "Shepherd's Ridge"  | :ridge    | 1010.0 | 1350.0 | 140.0 | 45.0  | 4  | 8
  wolf_ridge      | "Wolf Ridge"        | :ridge    | 2640.0 | 1230.0 | 140.0 | 45.0  | 6  | 10
  old_town        | "The old town"      | :building | 1190.0 | 1020.0 | 130.0 | 85.0  | 8  | 12
  grain_store     | "The grain store"   | :building | 1570.0 | 1165.0 | 50.0  | 32.0  | 9  | 12
  new_flats       | "The new flats"     | :building | 850.0  | 1080.0 | 60.0  | 40.0  | 12 | 15
  dairy           | "The dairy"         | :building | 2270.0 | 1040.0 | 60.0  | 40.0  | 8  | 11
}

pub fn Landmark.covers(self, x: F64, y: F64) -> Bool {
  (east, south) = ((x - @x) / @across, (y - @y) / @down)
  east * east + south * south <= 1.0
}

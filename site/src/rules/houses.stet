// A few roofs to start from. Each meets a different kind of trouble.
import ./plan { Spot }
import ./roof { Roof, RoofHeight }

pub table House | label: Str   | setting: Str          | x: Int | y: Int | height: RoofHeight {
  pujol         | "Can Pujol"  | "Beside the pines"    | 1680   | 1360   | 700
  forner        | "Cal Forner" | "By the old town"     | 1010   | 1000   | 800
  nou           | "Mas Nou"    | "Where the storm hit" | 2760   | 620    | 600
  obaga         | "L’Obaga"    | "Behind the hill"     | 2900   | 1300   | 500
}

pub fn House.roof(self) -> Roof { Roof { spot: Spot { x: @x, y: @y }, height: @height } }

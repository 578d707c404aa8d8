// The lakes that a player visits in order. How many fits each hides isn't written here, since only
// a survey may say that.
import ../rules/formation { Formation }
import ../rules/lake { Centimeters, Lake }
import ./generator { Winding, generate_shore }

pub const minimum_size = 150

pub table Stop | title: Str | formation: Formation | reach: Centimeters | winding: Winding
    | seed: Int {
  nursery | "The Nursery"    | :square    | 25 | 1 | 155
  mussels | "Mussel Bank"    | :square    | 20 | 3 | 3022
  sisters | "The Sisters"    | :square    | 18 | 3 | 6118
  slipper | "Lost Slipper"   | :rectangle | 18 | 2 | 9873
  crystal | "Salt Crystal"   | :diamond   | 15 | 3 | 12121
  sink    | "Long Sink"      | :square    | 15 | 4 | 15743
  anvil   | "The Anvil"      | :trapezoid | 15 | 3 | 9358
  manta   | "Manta Shallows" | :kite      | 15 | 2 | 23729
  kraken  | "The Kraken"     | :square    | 12 | 5 | 24241
}

pub fn Stop.lake(self) -> Lake {
  Lake {
    shore: generate_shore(@seed, @winding),
    formation: @formation,
    reach: @reach,
    minimum_size,
  }
}

pub fn Stop.number(self) -> Int { Int(self) + 1 }

pub fn Stop.next(self) -> Stop? { Stop.all.get(Int(self) + 1) }

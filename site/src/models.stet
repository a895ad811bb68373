// The made-up refrigerators that the lab tests, and the conditions that it tests them in.

pub type Shape = single | top_freezer | bottom_freezer | side_by_side

// `leak` is the heat that gets in, in watts for each degree. `cooling` is the heat that the
// compressor takes out, and `draw` and `heater` are the power that each uses, in watts. `air` is
// the watt-minutes that it takes to warm the air by a degree, and `lag` is the minutes that the
// shelves take to follow it. `unrest` is how much the load wanders. The maker declares the average
// interval between defrosts, and the length of a steady cycle in the usual setup.
pub table Model | title: Str | shape: Shape | leak: F64 | cooling: F64 | draw: F64 | heater: F64
    | air: F64 | lag: F64 | unrest: F64 | defrost_hours: F64 | cycle_minutes: Int {
  pip     | "Pip 120"      | :single         | 1.2 | 72.0  | 52.0  | 215.0 | 380.0  | 110.0 | 0.010 | 36.0 | 46
  duchess | "Duchess ’58"  | :single         | 2.6 | 135.0 | 124.0 | 260.0 | 1100.0 | 170.0 | 0.014 | 32.0 | 68
  boreal  | "Boreal 300"   | :top_freezer    | 2.1 | 112.0 | 84.0  | 240.0 | 800.0  | 150.0 | 0.008 | 24.0 | 60
  thrift  | "Thrift 210"   | :top_freezer    | 2.0 | 105.0 | 96.0  | 225.0 | 520.0  | 120.0 | 0.028 | 22.0 | 41
  fjord   | "Fjord Eco"    | :bottom_freezer | 1.5 | 84.0  | 56.0  | 220.0 | 760.0  | 210.0 | 0.006 | 34.0 | 77
  sorbet  | "Sorbet 360"   | :bottom_freezer | 2.3 | 126.0 | 92.0  | 270.0 | 820.0  | 160.0 | 0.012 | 26.0 | 55
  glacier | "Glacier Twin" | :side_by_side   | 3.3 | 172.0 | 120.0 | 320.0 | 1350.0 | 190.0 | 0.010 | 26.0 | 65
  mammoth | "Mammoth 700"  | :side_by_side   | 3.8 | 190.0 | 126.0 | 340.0 | 1800.0 | 240.0 | 0.016 | 30.0 | 78
}

// One fridge off the production line. No two are sealed quite as well, so `leak` is its own.
pub data Unit { number: Int, model: Model, leak: F64, seed: Int }

pub table Room | degrees: F64 {
  cool         | 16.0
  temperate    | 25.0
  tropical     | 32.0
}

pub fn Room.setting(self) -> Int {
  @degrees.to_int() else panic("rooms are set in whole degrees")
}

pub table Thermostat | degrees: F64 {
  cold               | 2.0
  normal             | 4.0
  mild               | 7.0
}

pub data Setup { room: Room = :temperate, thermostat: Thermostat = :normal }

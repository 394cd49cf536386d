// Reads what's typed in each kind of field, or refuses it and says what would do. `previous` is the
// value that the field was showing, which gives a bare number its scale.
import unicode
import ./cable { Name }
import ./conductivity { Kelvin }
import ./fridge { Capacity, Length, OtherLoad }
import ./refusal { refuse }
import ./units { Unit }

pub fn name(typed: Str) -> Name {
  Name.of(unicode.trim(typed)) else refuse("Enter a name of 1 to 40 characters.")
}

pub fn kelvin(typed: Str, previous: F64) -> Kelvin {
  Kelvin.of(quantity(typed, :kelvin, previous)) else refuse("Enter 0.1 mK to 1000 K.")
}

pub fn capacity(typed: Str, previous: F64) -> Capacity {
  Capacity.of(quantity(typed, :watts, previous)) else refuse("Enter 1 pW to 1000 W.")
}

pub fn other_load(typed: Str, previous: F64) -> OtherLoad {
  if typed.is_blank() { return 0.0 }
  OtherLoad.of(quantity(typed, :watts, previous)) else refuse("Enter 0 to 1000 W.")
}

pub fn length(typed: Str) -> Length {
  Length.of(quantity(typed, :millimeters)) else refuse("Enter 10 to 10000 mm.")
}

fn quantity(typed: Str, unit: Unit, previous: F64 = 1.0) -> F64 {
  unit.read(typed, previous) else refuse("Enter a number, as in {unit.exact(previous)}.")
}

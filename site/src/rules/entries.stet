// Reads what's typed in each kind of field, or refuses it and says what would do. `previous` is the
// value that the field was showing, which gives a bare number its scale.
import big { Integer }
import unicode
import ./attenuators { Decibels, Rating }
import ./names { Name }
import ./cable { Diameter, Strands }
import ./conductivity { Kelvin }
import ./fridge { Capacity, Length, OtherLoad }
import ./line { Count, InSet }
import ./refusal { refuse }
import ./sets { Sets }
import ./signal { Dbm, Gigahertz }
import ./units { Unit }

pub fn name(typed: Str) -> Name {
  Name.of(unicode.trim(typed)) else refuse("Enter a name of 1 to 40 characters.")
}

pub fn kelvin(typed: Str, previous: F64) -> Kelvin {
  Kelvin.of(quantity(typed, :kelvin, previous)) else refuse("Enter 0.1 mK to 1000 K.")
}

pub fn capacity(typed: Str, previous: F64) -> Capacity {
  Capacity.of(quantity(typed, :watts, previous)) else refuse("Enter 1 pW to 1000 W.")
}

pub fn other_load(typed: Str, previous: F64) -> OtherLoad {
  if typed.is_blank() { return 0.0 }
  OtherLoad.of(quantity(typed, :watts, previous)) else refuse("Enter 0 to 1000 W.")
}

pub fn length(typed: Str) -> Length {
  Length.of(quantity(typed, :millimeters)) else refuse("Enter 10 to 10000 mm.")
}

pub fn count(typed: Str) -> Count {
  Count.of(typed.trim().to_int() else -1) else refuse("Enter a whole number from 0 to 100000.")
}

pub fn in_set(typed: Str) -> InSet {
  InSet.of(typed.trim().to_int() else -1) else refuse("Enter a whole number from 0 to 1000.")
}

pub fn set_count(typed: Str) -> Sets {
  number = Integer.parse_decimal(typed.trim(), max_digits: typed.size) else Integer.from_int(0)
  Sets.of(number) else refuse("Enter a whole number from 1 up.")
}

// A blank field means that the line carries no signal.
pub fn level(typed: Str) -> Dbm? {
  if typed.is_blank() { return none }
  Dbm.of(quantity(typed, :dbm)) else refuse("Enter −120 to 40 dBm, or nothing for no signal.")
}

pub fn frequency(typed: Str, previous: F64) -> Gigahertz {
  Gigahertz.of(quantity(typed, :gigahertz, previous)) else refuse("Enter 1 MHz to 100 GHz.")
}

// A size with more than one decimal place is refused, since rounding it would change the total.
pub fn rating(typed: Str) -> Rating {
  exact = Decibels.read(quantity(typed, :decibels).without_exponent()) else 0
  Rating.of(exact) else refuse("Enter 0.1 to 60 dB, in whole tenths.")
}

pub fn diameter(typed: Str) -> Diameter {
  Diameter.of(quantity(typed, :millimeters)) else refuse("Enter 0.001 to 20 mm.")
}

pub fn strands(typed: Str) -> Strands {
  Strands.of(typed.trim().to_int() else 0) else refuse("Enter a whole number from 1 to 100.")
}

fn quantity(typed: Str, unit: Unit, previous: F64 = 1.0) -> F64 {
  unit.read(typed, previous) else refuse("Enter a number, as in {unit.exact(previous)}.")
}

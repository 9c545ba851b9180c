// A round is made of stops, each of which is a dog to wash or a place to refill.
import ./rates { Rate }

pub table DogSize | label: Str | factor: Rate {
  small           | "Small"    | :small
  medium          | "Medium"   | :medium
  large           | "Large"    | :large
  giant           | "Giant"    | :giant
}

pub table Coat | label: Str | wash: Rate   | rinse: Rate   | dry: Rate {
  smooth       | "Smooth"   | :smooth_wash | :smooth_rinse | :smooth_dry
  wire         | "Wire"     | :wire_wash   | :wire_rinse   | :wire_dry
  long         | "Long"     | :long_wash   | :long_rinse   | :long_dry
  curly        | "Curly"    | :curly_wash  | :curly_rinse  | :curly_dry
  double       | "Double"   | :double_wash | :double_rinse | :double_dry
}

pub table Dirt | label: Str | factor: Rate {
  tidy         | "Tidy"     | :tidy
  grubby       | "Grubby"   | :grubby
  muddy        | "Muddy"    | :muddy
}

// These are in tenths of a minute.
pub const longest_rinse = 600
pub const longest_wait = 1800

pub type RinseTime = Int where 1 <= it <= longest_rinse
pub type Wait = Int where 0 <= it <= longest_wait

// `own_rinse` is a rinse time for this dog alone, which replaces the one from her usual figures.
// `no_stop_before` is her mark that there's nowhere to refill on the way to this dog.
pub data Dog {
  name: Text,
  size: DogSize,
  coat: Coat,
  dirt: Dirt,
  own_rinse: RinseTime? = none,
  no_stop_before: Bool = false,
}

pub data Refill { fills_fresh: Bool = true, empties_waste: Bool = true, plugged_in: Wait = 0 }

pub type Purpose = dog(Dog) | refill(Refill)

// `drive` is the time on the road from the stop before.
pub data Stop { key id: Int, drive: Wait, purpose: Purpose }

pub fn Stop.is_dog(self) -> Bool { @purpose is :dog(_) }

pub fn Stop.name(self) -> Text {
  match @purpose {
    :dog(dog) => dog.name
    :refill(_) => "Refill stop"
  }
}

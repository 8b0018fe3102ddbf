// What a group asks for, and what it's given.
import ./beach { Name, Spot }
import ./clock { Period }

pub type People = Int where it >= 1

// An umbrella is reserved for this period, and stands open at this spot throughout.
pub data Stand { umbrella: Name, spot: Spot, period: Period }

// An umbrella that has to follow the sun has several stands, one after another.
pub data Plan { people: People, period: Period, places: List<Name>, stands: List<Stand> }

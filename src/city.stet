// What the steps of the conversion work from: an export whose names have all been looked up.
import ./streets { Place, StreetMap }
import ./turns { Rules }

pub data City { map: StreetMap = StreetMap(), rules: Rules = Rules(), pickups: List<Pickup> = [] }
pub data Pickup { name: Text, place: Place }

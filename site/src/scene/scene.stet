// All that the picture has to show, as a plain value.
import ../rules/sheet { Sheet }
import ../rules/species { Species }
import ../rules/tilt { Pose }
import ./layout { Layout }

// A bird that's on show is seen whole, with none of the puzzle's marks on it.
pub data Scene { species: Species, layout: Layout, sheet: Sheet, pose: Pose, is_on_show: Bool }

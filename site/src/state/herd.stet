// Which cans are on the shelf, and which of them is on the workbench.
import ../rules/design { Design, first_herd }
import ../rules/shelf { Spot }

pub var designs: List<Design> = first_herd
pub var chosen_spot: Spot = 0
pub live chosen = @designs[@chosen_spot]

pub fn choose(spot: Spot) { @chosen_spot = spot }

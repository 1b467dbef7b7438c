// Which cans are on the shelf, and which of them is on the workbench.
import ../rules/design { Design, Name, first_herd }
import ../rules/parts { Parts }
import ../rules/shelf { Spot }

pub var designs: List<Design> = first_herd
pub var chosen_spot: Spot = 0
pub live chosen = @designs[@chosen_spot]

pub fn choose(spot: Spot) { @chosen_spot = spot }

pub fn rename(name: Name) { @designs[@chosen_spot].name = name }
pub fn refit(parts: Parts) { @designs[@chosen_spot].parts = parts }

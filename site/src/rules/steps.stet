// The steps that Undo can take back. Each holds the cans that it changed, as they were before.
//
// The many changes of one slide, or of one burst of typing, are an edit, and share a step. An edit
// ends at `end_edit`, at a swap or at an Undo. A swap is always a step of its own.
import extra/undo
import ./design { Design }
import ./shelf { Spot }

pub data Placed { spot: Spot, can: Design }

pub type Steps { history: undo.History<List<Placed>>, is_mid_edit: Bool = false }

// No step is forgotten, since it may hold the only copy of a can.
pub fn Steps.new() -> Steps {
  Steps { history: undo.History<List<Placed>>.new(max_steps: Size.largest()) }
}

pub fn Steps.can_undo(self) -> Bool { @history.can_undo() }

pub fn Steps.add_change(edit self, before: Placed) {
  if not @is_mid_edit { @history.record([before]) }
  @is_mid_edit = true
}

pub fn Steps.end_edit(edit self) { @is_mid_edit = false }

pub fn Steps.add_swap(edit self, take before: List<Placed>) {
  @is_mid_edit = false
  if not before.is_empty() { @history.record(before) }
}

pub fn Steps.take_last(edit self) -> List<Placed>? {
  @is_mid_edit = false
  var step = List<Placed>()
  if @history.undo(edit step) { step } else { none }
}

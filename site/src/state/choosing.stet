// Which pass's list of handovers is open.

pub var pass_id: Int? = none

pub fn open(id: Int) { @pass_id = id }
pub fn close() { @pass_id = none }

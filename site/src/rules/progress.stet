// All that has to be saved of a shift, since the rest can be played again from it.
import json { Json }
import ./night { shift_start }
import ./station { TimedOrder }

pub data Progress { night_number: Int = 1, now: Int = shift_start, orders: List<TimedOrder> = [] }
pub Progress is Json

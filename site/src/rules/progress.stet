// All that has to be saved of a shift, since the rest can be played again from it.
import json { Json }
import ./night { handover }
import ./station { TimedOrder }

pub data Progress { night_number: Int = 1, now: Int = handover, orders: List<TimedOrder> = [] }
pub Progress is Json

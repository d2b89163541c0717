import ./handovers { Handover }
import ./samples { picture }

fn words(event: Event) -> Text {
  (source, kind, detail) = describe(event, Night(1))
  "{source} | {kind} | {detail}"
}

expect words(:stored(picture(1))) == "Petrel | Recorded | Picture 1: 24 MB"

expect words(:lost(picture(1, satellite: :floe)))
  == "Floe | Overflow | Picture 1: no room for 24 MB"

expect words(:cleared(picture(1, format: :large))) == "Petrel | Cleared | Picture 1: all 96 pieces"

expect words(:ordered(:reorder(:petrel, 2, 1)))
  == "Petrel | Order | Windward Cays: before Mako Strait"

expect words(:ordered(:reorder(:petrel, 0, none))) == "Petrel | Order | Amber Shoals: last"
expect words(:ordered(:free)) == "Dish | Order | Freed"

expect words(:ordered(:request(0)))
  == "Petrel | Order | Amber Shoals: repeat requested by the operator"

const at_nine = Handover { pass: 1, cue: :at(108) }
const after_petrel = Handover { pass: 1, cue: :when_empty(0) }

expect words(:ordered(:hand_over(at_nine))) == "Floe | Order | Planned: hand over at 22:09"
expect words(:ordered(:cancel(1))) == "Floe | Order | Canceled: hand over to its 22:07 pass"
expect words(:settled(at_nine, :happens)) == "Floe | Handover | Happened: hand over at 22:09"

expect words(:settled(after_petrel, :lapses))
  == "Floe | Handover | Lapsed: hand over when Petrel is empty"

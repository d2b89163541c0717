import ./samples { picture }

fn words(event: Event) -> Text {
  (source, kind, detail) = describe(event, Night(1))
  "{source} | {kind} | {detail}"
}

expect words(:stored(picture(1))) == "Petrel | Recorded | Picture 1: 24 MB"

expect words(:lost(picture(1, satellite: :floe)))
  == "Floe | Overflow | Picture 1: no room for 24 MB"

expect words(:cleared(picture(1, format: :large))) == "Petrel | Cleared | Picture 1: all 96 pieces"

expect words(:ordered(:reorder(:petrel, 2, 1)))
  == "Petrel | Order | Windward Cays: before Mako Strait"

expect words(:ordered(:reorder(:petrel, 0, none))) == "Petrel | Order | Amber Shoals: last"
expect words(:ordered(:free)) == "Dish | Order | Freed"

// What each satellite photographs. The places are invented.
import ./fleet { Satellite }

pub fn titles(satellite: Satellite) -> List<Text> {
  match satellite {
    :petrel => [
      "Amber Shoals", "Gannet Sound", "Tolla Reef", "Cape Merrow", "Halcyon Bay", "The Skerries",
      "Oyster Keys", "Port Sable", "Lantern Isles", "Mako Strait", "Selkie Bank", "Coral Steps",
      "Point Verity", "Windward Cays",
    ]
    :squall => [
      "Storm Ada", "Storm Bruno", "Cyclone Cleo", "Storm Dara", "Typhoon Emil", "Storm Freya",
      "Cyclone Gil", "Storm Hana", "Typhoon Ivo", "Storm Juno", "Cyclone Kit", "Storm Lars",
      "Typhoon Mina", "Storm Nico",
    ]
    :ember => [
      "Cinder Ridge", "Larch Canyon", "Mount Orrin", "Tinder Flats", "Red Gum Hills", "Kiln Valley",
      "Juniper Gap", "Ashdown Moor", "Flint Mesa", "Copper Gulch", "Sorrel Peak", "Dry Fork",
      "Bracken Fell", "Pitch Pine Spur",
    ]
    :floe => [
      "Narwhal Lead", "Sigrid Shelf", "Walrus Gate", "Rime Basin", "Auk Passage", "Blue Tongue",
      "Ivory Sound", "Sleet Bay", "Beluga Gap", "Hoar Strait", "Last Harbor", "Tundra Bight",
      "Frazil Sea", "Skua Channel",
    ]
    :barley => [
      "Millet Plain", "Long Acre", "Saffron Basin", "Rye Crossing", "Clover Wells", "Flax County",
      "Sorghum Bend", "Harrow Downs", "Poppy Springs", "Lentil Flats", "Oat Prairie",
      "Alfalfa Oasis", "Tillers Reach", "Sesame Vale",
    ]
  }
}

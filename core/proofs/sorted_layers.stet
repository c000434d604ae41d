// What it means for the caches to be right.

part of sorted_layers

spec fn Caches.fit(self, sorted: [Layer]) -> Bool {
  @leveled <= sorted.size
    and @veil.fits(sorted)
    and every spot: Spot { is_level(@levels.at(spot), sorted[..@leveled], spot) }
}

// Whether the levels take account of every layer, and have room for one more.
pub spec fn SortedLayers.is_leveled(self) -> Bool {
  @caches.leveled == @layers.size and @caches.levels.has_room_for(@layers.size + 1)
}

// Whether this is the position, from 1, of the last solid on the pixel, or 0 if there's none.
spec fn is_level(level: Int, sorted: [Layer], spot: Spot) -> Bool {
  opaque

  0 <= level <= sorted.size
    and (level == 0 or sorted[level - 1].hides(spot))
    and every i in level..sorted.size { not sorted[i].hides(spot) }
}

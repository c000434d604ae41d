fn square(shade: u8) -> Picture {
  Picture { width: 9, height: 9, rgba: List.filled(324, shade) }
}

test "a picture is kept once, until its last sticker goes" {
  var album = Album.new()
  for shade in [u8(1), 2, 1] { expect album.share(square(shade)).value == square(shade) }
  expect album.pages.size == 2
  album.release(square(1))
  expect album.pages.size == 2
  album.release(square(1))
  expect album.pages.keys() == [fingerprint(square(2))]
}

test "a picture isn't mistaken for another with its fingerprint" {
  other = Page { picture: Frozen.of(square(2)), stickers: 1 }
  var album = Album { pages: Map.of_pairs([(fingerprint(square(1)), other)]) }
  expect album.share(square(1)).value == square(1)
  album.release(square(1))
  expect album.pages.values() == [other]
}

test "pictures with no pixels are told apart by their sides" {
  var album = Album.new()
  for (width, height) in [(u16(0), u16(0)), (0, 1), (1, 0)] {
    _ = album.share(Picture { width, height, rgba: [] })
  }

  expect album.pages.size == 3
}

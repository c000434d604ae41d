// Keeps one copy of each picture, however many stickers show it.

import ./marks { Picture }

// The key is the picture's fingerprint.
pub type Album { pages: Map<u64, Page> = Map() }

data Page { picture: Frozen<Picture>, stickers: Size = 0 }

pub fn Album.new() -> Album { Album {} }

pub fn Album.share(edit self, picture: Picture) -> Frozen<Picture> {
  claim result.value == picture

  edit page =
    @pages.get_or_insert_by(fingerprint(picture), () => Page { picture: Frozen.of(picture) })

  // Pictures that were made to have one fingerprint just aren't shared, so they can't slow a
  // search.
  if page.picture.value != picture { return Frozen.of(picture) }
  page.stickers += 1
  page.picture
}

// Forgets the picture if this was its last sticker.
pub fn Album.release(edit self, picture: Picture) {
  key = fingerprint(picture)
  edit page = @pages.get(key) else return
  if page.picture.value != picture { return }
  if page.stickers > 1 { page.stickers -= 1 } else { _ = @pages.swap_remove(key) }
}

pub simd fn fingerprint(picture: Picture) -> u64 {
  var lanes = [u32(0); 64], at: Size = 0
  while at + 256 <= picture.rgba.size {
    for k in 0..64 {
      mixed = lanes[k] +% picture.rgba.load_le32(at + k * 4)
      lanes[k] = mixed.rotate_left(13) *% 9
    }

    at += 256
  }

  var hash = mix(picture.width, picture.height)
  for lane in lanes { hash = mix(hash, lane) }
  for rest in at..picture.rgba.size by 4 { hash = mix(hash, picture.rgba.load_le32(rest)) }
  hash
}

inline fn mix(hash: u64, word: u32) -> u64 {
  (hash.rotate_left(29) ^ word) *% 0x9e37_79b9_7f4a_7c15
}

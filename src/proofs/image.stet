// Why the checksum catches any one changed byte.
part of image

// The signatures differ in three bytes, so one change can't turn a new image into an old one.
pub proof fn one_change_is_caught(image: [u8], offset: Int, byte: u8) {
  require image.starts_with(signature), has_checksum(image)
  require 0 <= offset < image.size, byte != image[offset]

  spec damaged = image.with_item_at(offset, byte)
  claim not damaged.starts_with(old_signature)
  claim not has_checksum(damaged)

  spec summed = image[..25] + [0, 0, 0, 0] + image[29..]
  if 25 <= offset < 29 {
    // The stored checksum has changed, and the bytes that it covers haven't.
    prove damaged[..25] + [0, 0, 0, 0] + damaged[29..] == summed
  } else {
    // One of the bytes that the checksum covers has changed.
    prove damaged[..25] + [0, 0, 0, 0] + damaged[29..] == summed.with_item_at(offset, byte)

    // The stored checksum is the same, and the CRC of the bytes that it covers isn't.
    crc.crc32_shows_change(0, summed, offset, byte)
  }
}

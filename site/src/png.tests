import codec
import ./helpers { sprite_of }

fn body_of(file: [u8], name: Str) -> List<u8> {
  at = file.find_bytes(name) else panic("there's no such chunk")
  file[at + 4..at + 4 + Int(file.be32(at - 4) else 0)]
}

// Joins the stored blocks of the file's one zlib stream.
fn scanlines_of(file: [u8]) -> List<u8> {
  stream = body_of(file, "IDAT")
  var bytes = List<u8>(), at = 2
  loop {
    size = Int(stream.le16(at + 1) else panic("the last block wasn't marked"))
    bytes.extend(stream[at + 5..at + 5 + size])
    if stream[at] == 1 { return bytes }
    at += 5 + size
  }
}

// These bytes were made with Python's struct and zlib.
test "a small sprite is written byte for byte as another encoder writes it" {
  expect codec.hex(encode(sprite_of("#3\n.5"), 1))
    == "89504e470d0a1a0a0000000d49484452000000020000000208030000004568fd1600000012504c544500"
      + "0000000000303030707070b0b0b0ffffff13c117050000000174524e530040e6d8660000001149444154"
      + "7801010600f9ff000103000005001c000a7ba336040000000049454e44ae426082"
}

test "an enlarged sprite repeats each pixel, and blends none" {
  expect scanlines_of(encode(sprite_of("#3\n.5"), 2))
    == [0, 1, 1, 3, 3, 0, 1, 1, 3, 3, 0, 0, 0, 5, 5, 0, 0, 0, 5, 5]
}

test "the largest file is split into blocks, and loses nothing" {
  file = encode(sprite_of(("4".repeat(64) + "\n").repeat(64)), 8)
  expect body_of(file, "IHDR").be32(0) == 512
  scanlines = scanlines_of(file)
  expect scanlines.size == 512 * 513 and scanlines.count(byte => byte == 4) == 512 * 512
}

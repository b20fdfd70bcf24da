// Decides what a file opens as.
import ./conversion { fitted }
import ./picture { Picture }
import ./png_reader { Refusal }
import ./sprite { Sprite }
import ./sprite_chunk

// Any other picture has been reduced, if it had to be, and is yet to be given a palette and lines.
pub type Opened = saved_here(Sprite) | other(Picture)

pub fn read(file: [u8]) -> Opened {
  picture = png_reader.decode(file)
  if png_reader.find_chunk(file, sprite_chunk.name) is some(chunk)
      and sprite_chunk.sprite_in(chunk, picture) is some(sprite) {
    return :saved_here(sprite)
  }

  :other(fitted(picture) else fail Refusal.too_large(picture.width, picture.height))
}

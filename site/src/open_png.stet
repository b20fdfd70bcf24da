// Opens a file that was chosen or dropped.
import icons { Icon }
import uploads
import widgets/toasts
import ./conversion { as_paint }
import ./grid { max_side }
import ./opening
import ./picture { max_extent }
import ./png_reader { Refusal }
import ./revision { Revision }
import ./studio

// There's one sprite, so only the first file is opened.
pub action open_files(files: List<File>) {
  restart if running

  file = files.first() else return
  name = Files.name(file)
  await open_file(file) catch refusal { refuse("{name} {explanation(refusal)}") }
}

fn open_file(file: File) {
  // A film that's dropped by mistake is refused without reading all of it.
  _ = png_reader.read_header(
    await bytes_of(Files.slice(file, 0, png_reader.header_size)) else return
  )
  match opening.read(await bytes_of(file) else return) {
    :saved_here(sprite) => studio.open(Revision.from_file(sprite.picture(), sprite))
    :other(picture) => {
      studio.open(Revision.from_file(picture, as_paint(picture, studio.current.sprite.palette)))
    }
  }
}

fn bytes_of(file: File) -> List<u8>? {
  bytes = await Files.read_bytes(file)
  if bytes is none { refuse("{Files.name(file)} couldn't be read.") }

  bytes
}

fn refuse(message: Str) { toasts.show(message, kind: :error, duration: 15s) }

fn explanation(refusal: Refusal) -> Text {
  match refusal {
    :not_png => "is not a PNG."
    :damaged => "is damaged, so it can't be opened."
    :too_large(width, height) => "is too large, at {width} × {height}. "
      + "The limit is {max_side} × {max_side}, or {max_extent} × {max_extent} if it's made wholly "
      + "of equal square blocks that reduce it to fit."
  }
}

pub view OpenButton() {
  <uploads.FileButton accept="image/png,.png" multiple={false} on.files={open_files(value)}>
    <Icon name={icons.folder_open}/><span>"Open PNG"</span>
  </uploads.FileButton>
}

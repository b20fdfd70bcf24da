// Opens a file that was chosen or dropped.
import icons { Icon }
import uploads
import widgets/toasts
import ./grid { max_side }
import ./import_dialog { ImportDialog }
import ./opening
import ./picture { Picture, max_extent }
import ./png_reader { Refusal }
import ./revision { Revision }
import ./studio

// Another program's picture, which the dialog is asking about.
data Waiting { name: Text, picture: Picture }

var waiting: Waiting? = none

// The dialog starts afresh for each file, even one that's dropped while it's open.
var files_read = 0

// There's one sprite, so only the first file is opened.
pub action open_files(files: List<File>) {
  restart if running

  file = files.first() else return
  name = Files.name(file)
  await open_file(file) catch refusal { refuse("{name} {explanation(refusal)}") }
}

fn open_file(file: File) {
  // A film that's dropped by mistake is refused without reading all of it.
  _ = png_reader.read_header(
    await bytes_of(Files.slice(file, 0, png_reader.header_size)) else return
  )
  match opening.read(await bytes_of(file) else return) {
    :saved_here(sprite) => {
      @waiting = none
      studio.replace_sprite(Revision.from_file(sprite.picture(), sprite))
    }
    :other(picture) => {
      @files_read += 1
      @waiting = Waiting { name: Files.name(file), picture }
    }
  }
}

fn bytes_of(file: File) -> List<u8>? {
  bytes = await Files.read_bytes(file)
  if bytes is none { refuse("{Files.name(file)} couldn't be read.") }

  bytes
}

fn refuse(message: Str) { toasts.show(message, kind: :error, duration: 15s) }

fn explanation(refusal: Refusal) -> Text {
  match refusal {
    :not_png => "is not a PNG."
    :damaged => "is damaged, so it can't be opened."
    :too_large(width, height) => "is too large, at {width} × {height}. "
      + "The limit is {max_side} × {max_side}, or {max_extent} × {max_extent} if it's made wholly "
      + "of equal square blocks that reduce it to fit."
  }
}

pub view OpenButton() {
  <uploads.FileButton accept="image/png,.png" multiple={false} on.files={open_files(value)}>
    <Icon name={icons.folder_open}/><span>"Open PNG"</span>
  </uploads.FileButton>
}

pub view WaitingFile() {
  if @waiting is some(file) {
    <ImportDialog
      key={@files_read}
      name={file.name}
      picture={file.picture}
      on.close={@waiting = none}
    />
  }
}

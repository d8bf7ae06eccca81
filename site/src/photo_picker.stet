// Where staff give a cutting its photo.
import browser
import calls
import icons { Icon }
import uploads
import ../../src/photos
import ../../src/stock { Stocked }
import ./listing_card { Picture }

pub view PhotoPicker(cutting: Stocked) {
  <uploads.DropZone class="card photo-picker" on.files={set_photo(cutting.id, value)}>
    <Picture id={cutting.id} details={cutting.details} photo={cutting.photo}/>
    <div class="stack">
      <p class="muted">
        "Buyers like to see the very cutting that they'll get. Choose a photo, or drop one here."
      </p>
      <div class="row">
        <uploads.FileButton
          accept="image/*"
          multiple={false}
          on.files={set_photo(cutting.id, value)}
        >
          <Icon name={icons.camera}/>
          if cutting.photo is none { "Add a photo" } else { "Replace photo" }
        </uploads.FileButton>
        if cutting.photo is not none {
          <button class="ghost" on.click={await Server.photos.remove(cutting.id)}>
            "Remove photo"
          </button>
        }
      </div>
      <uploads.UploadList group={cutting.id}/>
    </div>
  </uploads.DropZone>
}

action set_photo(cutting_id: Text, files: List<File>) {
  overlap if running

  file = files.first() else return
  _ = await uploads.send(file, group: cutting_id, () => {
    small = await shrunk(file) catch _ {
      fail calls.invalid("That file couldn't be read as a picture. Try a JPEG or a PNG.")
    }

    await Server.photos.set(cutting_id, small)
  })
}

const longest_side = 900

// Redrawing a photo makes it quick to load, and drops its metadata, which may say where it was
// taken.
fn shrunk(file: File) -> File {
  bitmap = await window.create_image_bitmap(file)
  side = max(max(bitmap.width, bitmap.height), longest_side)
  width = (bitmap.width * longest_side).ceil_div(side)
  height = (bitmap.height * longest_side).ceil_div(side)

  canvas = OffscreenCanvas(width, height)
  pen = canvas.get_context("2d") else panic("a new canvas has a 2D context")

  // In a JPEG, whatever is left transparent is black.
  pen.fill_style = "white"
  pen.fill_rect(0, 0, width, height)
  pen.draw_image(bitmap, 0, 0, width, height)
  File([await canvas.convert_to_blob(quality: 0.85, type: "image/jpeg")], "cutting.jpg")
}

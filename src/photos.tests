import codec
import test_tabs { becomes_true, css }
import server/scenarios { anonymous }
import ./fixtures { buyer, claiming, listed, signed_in }
import ./main { play }

with scenarios

// A GIF of one transparent pixel.
fn dot() -> List<u8> {
  codec.from_base64("R0lGODlhAQABAIAAAAAAAP///yH5BAEAAAAALAAAAAABAAEAAAIBRAA7") else never
}

fn white_dot() -> List<u8> {
  codec.from_base64("R0lGODlhAQABAIAAAP///wAAACwAAAAAAQABAAACAkQBADs=") else never
}

pub fn photographing(cutting_id: Str, bytes: List<u8> = dot()) -> calls.ExportCall<()> {
  upload = calls.Upload<3_000_000> {
    client_file_name: "a.gif",
    client_content_type: "image/gif",
    bytes,
  }

  Server.photos.set(cutting_id, upload)
}

test "the maker's photo is redrawn as a JPEG, shown on the sale, and can be removed"
    with test_tabs {
  set_time_limit(2m)
  play(() => {
    fern = listed("Fern")
    tab = signed_in("admin").open_tab("/cuttings/{fern.id}")
    tab.add_file("notes.png", "image/png", "not a picture".bytes)
    tab.drop_files(css(".photo-picker"), ["notes.png"])
    expect becomes_true(
      10s,
      () => tab.has_text(css(".photo-picker"), "couldn't be read as a picture"),
    )

    tab.add_file("dot.gif", "image/gif", dot())
    tab.drop_files(css(".photo-picker"), ["dot.gif"])
    expect becomes_true(10s, () => tab.is_visible("Replace photo"))
    expect anonymous().get("/photos/{fern.id}?v=1").header("content-type") == "image/jpeg"

    tab.click("Sale")
    expect (tab.attribute(css(".listing img"), "src") else "").starts_with("/photos/{fern.id}?")
    tab.click("Enlarge the photo of Fern")
    expect tab.is_visible(css("dialog img"))
    tab.click("Close")
    tab.back()
    tab.click("Remove photo")
    expect anonymous().get("/photos/{fern.id}").status() == 404
  })
}

// Returns the photo that buyers get, once the maker has dropped this picture on the page.
fn as_redrawn(picture: List<u8>) -> List<u8> {
  fern = listed("Fern")
  tab = signed_in("admin").open_tab("/cuttings/{fern.id}")
  tab.add_file("dot.gif", "image/gif", picture)
  tab.drop_files(css(".photo-picker"), ["dot.gif"])
  expect becomes_true(10s, () => tab.is_visible("Replace photo"))
  anonymous().get("/photos/{fern.id}").bytes()
}

test "what's transparent in a photo comes out white" with test_tabs {
  set_time_limit(2m)
  play(() => { expect as_redrawn(dot()) == as_redrawn(white_dot()) })
}

test "a photo has to be a picture, from staff, of a cutting that isn't claimed" {
  play(() => {
    (ann, maker, fern) = (buyer("ann"), signed_in("admin"), listed("Fern"))
    expect maker.send(photographing(fern.id, bytes: concat(["<script>"]))) fails e
      and e.message == "That file isn't a picture."
    expect ann.send(photographing(fern.id)) fails e and e.kind is :forbidden
    ann.send(claiming(fern))
    expect maker.send(photographing(fern.id)) fails e and e.message.contains("has been claimed")
  })
}

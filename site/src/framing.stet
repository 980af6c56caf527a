// Keeps the selected plant in sight as keys are pressed, by sliding the bed or scrolling the page.
import page { Rect }
import extra/zoomable { Zoom }
import ./bed { Spot }
import ./bed_view { plant_id }
import ./genes { Gene }
import ./session { session }

// `zoom` is the garden's view as it is, and `on.slide` is given the one that it should have.
pub helper framing(game: session, zoom: Zoom, on.slide: Zoom) {
  live is_zoomed = zoom.scale > 1.0

  // Each pair of the selected plant, with its note as it's drawn and as it's inked.
  live plant_notes = bed.sites_at([game.selected], Gene.all)
    .map(site => (site, game.board.notes.at(site), game.ink.notes.at(site)))

  // After an arrow, the selected plant takes the focus and comes toward the middle.
  pub fn follow_move() {
    Window.focus(plant_id(game.selected))
    if @is_zoomed { on.slide(centered_on(game.selected, zoom.scale)) }
  }

  // Shows the selected plant if the key that's on its way changes it, even by pressing a button.
  // The page doesn't scroll away from such a button, which still has the focus.
  pub action follow_key(key: Text) {
    overlap if running

    before = @plant_notes
    _ = await Window.next_frame()
    if @plant_notes == before { return }
    spot = game.selected
    if @is_zoomed and not is_framed(spot, zoom) { _ = on.slide(centered_on(spot, zoom.scale)) }
    if key is "Enter" | " " { return }
    Window.scroll_into_view(if @is_zoomed { "garden" } else { plant_id(spot) })
  }
}

// Whether all of a plant is in the frame and clear of its buttons. It goes by the Zoom, since the
// drawing may still be gliding there.
fn is_framed(spot: Spot, zoom: Zoom) -> Bool {
  at = place_of(spot)
  shown = Rect {
    x: 0.5 + (at.x - zoom.x) * zoom.scale,
    y: 0.5 + (at.y - zoom.y) * zoom.scale,
    width: at.width * zoom.scale,
    height: at.height * zoom.scale,
  }

  0.0 <= shown.x <= 1.0 - shown.width
    and 0.0 <= shown.y <= 1.0 - shown.height
    and not shown.overlaps(share_of("#garden", ".zoomable-buttons"))
}

// Brings a plant as near to the middle of the frame as it can come while the drawing still fills
// the frame. Zoomable draws whatever Zoom it's given, so it wouldn't stop at the edge for us.
fn centered_on(spot: Spot, scale: F64) -> Zoom {
  at = place_of(spot)
  (x, y) = (at.x + at.width / 2.0, at.y + at.height / 2.0)
  margin = 0.5 / scale
  Zoom.new(scale: scale, x: x.clamp(margin, 1.0 - margin), y: y.clamp(margin, 1.0 - margin))
}

// The part of the <svg> that a plant takes up, from 0 to 1 each way. It has to be measured, since
// the <svg> has the window's shape, and the bed takes up only the middle of it.
fn place_of(spot: Spot) -> Rect { share_of(".bed", "#{plant_id(spot)} .plot") }

// Where one element is on another, in shares of that one's width and height.
fn share_of(outer: Str, inner: Str) -> Rect {
  whole = page.rect(outer) else panic("the garden isn't drawn")
  part = page.rect(inner) else panic("the garden isn't drawn")
  Rect {
    x: (part.x - whole.x) / whole.width,
    y: (part.y - whole.y) / whole.height,
    width: part.width / whole.width,
    height: part.height / whole.height,
  }
}

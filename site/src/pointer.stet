// What a mouse or a finger is doing on a strip.
import ./drawing/columns { Column, segment_under }
import ./drawing/scale { extent_of, moments_under }
import ./rules/span { Span, day }
import ./state

// These are in pixels.
const least_drag = 4.0
const mouse_reach = 7.0
const finger_reach = 16.0

// The anchor is kept as moments, so the axis can be flipped in the middle of a drag.
data Drag {
  pointer_id: Int,
  start_x: F64,
  anchor: Span,
  selection_before: Span,
  has_moved: Bool = false,
}

var drag: Drag? = none
pub var hovered: Int? = none
pub live is_dragging = @drag is not none

pub fn press(event: PointerEvent, window: Span) {
  if event.button != 0 or (@drag is some(drag) and drag.pointer_id != event.id) { return }
  @drag = Drag {
    pointer_id: event.id,
    start_x: event.x,
    anchor: far_edge(event, window) else moments(event, window),
    selection_before: state.looking.selection,
  }
}

pub fn move(event: PointerEvent, window: Span, drawn: [Column]) {
  @hovered = pointed_moment(event, window, drawn)
  if @drag is some(drag) and drag.pointer_id == event.id {
    if not drag.has_moved and (event.x - drag.start_x).abs() < least_drag { return }
    state.select(drag.anchor.joined(moments(event, window)))
    @drag = Drag { ..drag, has_moved: true }
  }
}

// Returns false if this pointer wasn't the one that was selecting.
pub fn lift(event: PointerEvent, window: Span, drawn: [Column]) -> Bool {
  pressed = @drag else return false
  if pressed.pointer_id != event.id { return false }
  if not pressed.has_moved { state.select(clicked(event, window, drawn)) }
  @drag = none
  true
}

pub fn cancel() {
  if @drag is some(drag) { state.select(drag.selection_before) }
  @drag = none
}

pub fn leave() { @hovered = none }

// Over a longer time than this, single stretches are too thin to aim at.
pub fn clicks_select_days(window: Span) -> Bool { window.seconds() > 3 * day }

fn clicked(event: PointerEvent, window: Span, drawn: [Column]) -> Span {
  if clicks_select_days(window) { return Span.day_of(nearest_moment(event, window)) }
  state.open.ledger.stretch_at(pointed_moment(event, window, drawn)).span
}

fn moments(event: PointerEvent, window: Span) -> Span {
  moments_under(event.x / event.width, state.looking.axis, state.open.ledger.odometer, window)
}

// Of all the moments at one mile, the last is the one in which the car is sure to be moving.
fn nearest_moment(event: PointerEvent, window: Span) -> Int {
  min(moments(event, window).to, window.to - 1)
}

// The nearest minute or tenth of a mile can be in the segment beside the one under the pointer.
fn pointed_moment(event: PointerEvent, window: Span, drawn: [Column]) -> Int {
  nearest = nearest_moment(event, window)
  segment = segment_under(event.x / event.width, drawn, state.blend) else return nearest
  nearest.clamp(segment.from, segment.to - 1)
}

// If the press takes hold of one edge of the selection, this returns the part that stays put.
fn far_edge(event: PointerEvent, window: Span) -> Span? {
  if state.looking.is_all_selected() { return none }
  selection = state.looking.selection
  match (is_near(selection.from, event, window), is_near(selection.to, event, window)) {
    (true, true) => selection
    (true, false) => Span.at(selection.to)
    (false, true) => Span.at(selection.from)
    (false, false) => none
  }
}

fn is_near(edge: Int, event: PointerEvent, window: Span) -> Bool {
  position = extent_of(Span.at(edge), state.open.ledger.odometer, window).left.at(state.blend)
  reach = if event.touch { finger_reach } else { mouse_reach }
  window.covers(Span.at(edge)) and (position * event.width - event.x).abs() <= reach
}

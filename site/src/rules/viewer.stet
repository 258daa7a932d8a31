// What someone is looking at. It's all kept as moments, and never as miles or pixels, which is why
// a flip can't lose the time that the car spent parked.
import ./axis { Axis }
import ./span { Span, day, minute }

const narrowest_window = 20 * minute

// `window` is the part of `whole` that the close-up shows.
pub type Viewer {
  pub readonly whole: Span,
  pub readonly axis: Axis,
  pub readonly selection: Span,
  pub readonly window: Span,
}
  claim @whole.covers(@selection) and @selection.from < @selection.to
  claim @whole.covers(@window) and @window.from < @window.to
  claim every pub method { @whole == old @whole }
  claim every pub method except [select] { @selection == old @selection }
  claim every pub method except [flip] { @axis == old @axis }

pub fn Viewer.new(whole: Span, axis: Axis) -> Viewer {
  require whole.from < whole.to

  Viewer { whole, axis, selection: whole, window: whole }
}

pub fn Viewer.flip(edit self) {
  claim @axis != old @axis
  claim @selection == old @selection and @window == old @window

  @axis = if @axis == :hours { :miles } else { :hours }
}

// A span that has none of the records' time in it leaves the selection as it was.
pub fn Viewer.select(edit self, span: Span) {
  claim @selection == if span.overlaps(@whole) { span.within(@whole) } else { old @selection }

  if span.overlaps(@whole) { @selection = span.within(@whole) }
}

pub fn Viewer.is_all_selected(self) -> Bool { @selection == @whole }

pub fn Viewer.next_day(self) -> Span {
  Span.day_of(if @is_all_selected() { @whole.from } else { @selection.from + day })
}

pub fn Viewer.previous_day(self) -> Span {
  Span.day_of(if @is_all_selected() { @whole.to - 1 } else { @selection.from - day })
}

// Shows `span` in the close-up, with a margin on each side.
pub fn Viewer.frame(edit self, span: Span) { @center_window(span, span.seconds() * 5 / 4) }

pub fn Viewer.zoom_in(edit self) { @center_window(@window, @window.seconds() / 2) }

pub fn Viewer.zoom_out(edit self) { @center_window(@window, @window.seconds() * 2) }

pub fn Viewer.can_zoom_in(self) -> Bool { @window.seconds() > narrowest_window }

// Each step is half of the window, and a negative one goes earlier.
pub fn Viewer.pan(edit self, steps: Int) {
  @center_window(Span.at(@window.from + (steps + 1) * @window.seconds() / 2), @window.seconds())
}

fn Viewer.center_window(edit self, around: Span, seconds: Int) {
  length = min(max(seconds, narrowest_window), @whole.seconds())
  from = (around.from + (around.seconds() - length) / 2).clamp(@whole.from, @whole.to - length)
  @window = Span { from, to: from + length }
}

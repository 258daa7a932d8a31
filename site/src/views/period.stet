// Says what's selected, and selects without a pointer.
import icons { Icon }
import widgets/dialog
import ../format
import ../records/times { TimeStyle }
import ../rules/span { Span }
import ../state
import ./icon_button { IconButton }

const field_pattern = "%Y-%m-%dT%H:%M:%S"

pub view Period() {
  var is_typing = false

  <div class="period" role="group" aria-label="Selection">
    <DayButton label="Previous day" day={state.looking.previous_day()}>
      <Icon name={icons.chevron_left}/>
    </DayButton>
    <DayButton label="Next day" day={state.looking.next_day()}>
      <Icon name={icons.chevron_right}/>
    </DayButton>
    <button id="period" data-tip="Type exact times" on.click={@is_typing = true}>
      {format.period(state.looking.selection)}
    </button>
  </div>
  <button class="ghost" disabled={state.looking.is_all_selected()} on.click={state.select_all()}>
    "Select all"
  </button>
  if @is_typing { <PeriodDialog on.close={@is_typing = false}/> }
}

view DayButton(label: Str, day: Span, children: view()) {
  <IconButton
    label={label}
    disabled={not day.overlaps(state.looking.whole)}
    on.click={state.select_and_frame(day)}
  >
    children()
  </IconButton>
}

view PeriodDialog(on.close) {
  var from = format.stamp(field_pattern, state.looking.selection.from)
  var to = format.stamp(field_pattern, state.looking.selection.to)
  var complaint = ""

  fn submit() {
    span = read_span(@from, @to, state.looking.whole) catch mistake {
      @complaint = mistake.message
      return
    }

    state.select_and_frame(span)
    on.close()
  }

  <dialog.Dialog aria-label="Select exact times" on.close={on.close()}>
    <form on.submit={submit()}>
      <h2>"Select exact times"</h2>
      <p class="muted">"The records run from {format.period(state.looking.whole)}."</p>
      <label>"Start" <input type="datetime-local" step="1" value={edit @from}/></label>
      <label>"End" <input type="datetime-local" step="1" value={edit @to}/></label>
      if not @complaint.is_empty() { <p class="alert danger" role="alert">{@complaint}</p> }
      <footer>
        <button type="button" on.click={on.close()}>"Cancel"</button>
        <button class="primary">"Select"</button>
      </footer>
    </form>
  </dialog.Dialog>
}

table Mistake | message: Str {
  blank       | "Fill in both times."
  backward    | "The end has to be after the start."
  outside     | "There are no records for that time."
}

fn read_span(start: Str, end: Str, whole: Span) -> Span {
  from = TimeStyle {}.read(start) else fail Mistake.blank
  to = TimeStyle {}.read(end) else fail Mistake.blank
  if to <= from { fail Mistake.backward }
  span = Span { from, to }
  if not span.overlaps(whole) { fail Mistake.outside }
  span
}

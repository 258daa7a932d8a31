// One of the dialog's two boxes, with what's wrong with its text.
import uploads
import extra/code_view { CodeField, Mark }
import ../records/cars { TwoCars }
import ../records/records { Faults }
import ../records/sheet { Problem }
import ./file_drop { Refusal, read_dropped, refusals_after }

const problems_listed = 50

pub view SheetField(label: Str, edit text: Text, found: Str, faults: Faults, children: view()) {
  var refusals = List<Refusal>()

  action open_files(files: List<File>) {
    queue if running

    dropped = await read_dropped(files) else return
    @refusals = refusals_after(dropped, @refusals)
    if dropped is :taken(contents) { @text = contents }
  }

  <uploads.DropZone class="sheet-field" on.files={open_files(value)}>
    <div class="toolbar">
      <h3>{label}</h3>
      <uploads.FileButton
        class="small"
        aria-label="Open a file of {label.lower_ascii()}"
        multiple={false}
        on.files={open_files(value)}
      >
        "Open a file"
      </uploads.FileButton>
    </div>
    // The field keeps Tab until Escape is pressed, so that mustn't close the dialog too.
    <CodeField
      on.keydown.escape={event.prevent_default()}
      aria-label={label}
      value={edit @text}
      marks={marks(@text, faults.problems)}
    />
    <small class="muted">children()</small>
    <Alerts refusals={@refusals} two_cars={faults.two_cars}/>
    if not @text.is_blank() { <p class="found" role="status">{found}</p> }
    <ProblemList problems={faults.problems}/>
  </uploads.DropZone>
}

view Alerts(refusals: [Refusal], two_cars: TwoCars?) {
  for refusal in refusals { <p class="danger" role="alert">{refusal.message}</p> }
  if two_cars is some(two) {
    <p class="danger" role="alert">
      "The “{two.heading}” column has more than one car, such as {two.first} and {two.second}. "
      "Paste one car's records."
    </p>
  }
}

view ProblemList(problems: [Problem]) {
  var shows_all = false
  shown = if @shows_all { problems } else { listed(problems) }

  <ul class="problems">
    for problem in shown key problem.line {
      <li class={if problem.is_left_out() { "danger" } else { "warning" }}>
        "Line {problem.line}: {problem.message}"
      </li>
    }
    if shown.size < problems.size {
      <li>
        <button type="button" class="link" on.click={@shows_all = true}>
          "Show {(problems.size - shown.size).with_commas()} more"
        </button>
      </li>
    }
  </ul>
}

fn listed(problems: [Problem]) -> [Problem] { problems[..min(problems.size, problems_listed)] }

fn marks(text: Str, problems: [Problem]) -> List<Mark> {
  lines = text.lines()
  listed(problems)
    .filter_map(it => Mark { line: it.line, start: 0, end: (try lines.get(it.line - 1)).size })
}

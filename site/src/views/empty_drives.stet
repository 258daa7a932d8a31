import ../drawing/scale { percentage }
import ../format
import ../rules/drives { EmptyDrive, RankedDrive }
import ../rules/span { Span }
import ../state
import ./overlay { Overlay }

pub view LongestDrives() {
  <section class="drives" aria-label="Longest empty drives">
    <h2>"Longest empty drives"</h2>
    if state.longest_drives.is_empty() {
      <p class="muted">"There are no empty miles in this selection."</p>
    }
    <ol>
      for index, ranked in state.longest_drives key index {
        <li><Drive rank={index + 1} ranked={ranked}/></li>
      }
    </ol>
  </section>
}

// The list's numbers, each over its own drive on a strip.
pub view DrivePins(window: Span) {
  // They would hide a selection that's a small part of the strip.
  if state.looking.selection.seconds() * 8 < window.seconds() { return }

  for index, ranked in state.longest_drives key index {
    if ranked.part.overlaps(window) {
      <Overlay
        class="pin"
        style.--place={index}
        aria-hidden="true"
        span={ranked.part}
        window={window}
      >
        <b class="rank">{index + 1}</b>
      </Overlay>
    }
  }
}

view Drive(rank: Int, ranked: RankedDrive) {
  full_length = state.open.ledger.odometer.distance(ranked.drive.span)

  <button class="plain drive" on.click={state.show(ranked.drive.with_its_trips())}>
    <b class="rank">{rank}</b>
    <span class="cause">{cause(ranked.drive)}</span>
    <strong>
      {format.miles(ranked.tenths)}
      if ranked.tenths < full_length {
        <span class="muted">" of {format.decimal(full_length)}"</span>
      }
    </strong>
    <Makeup part={ranked.part}/>
    <small>
      "{format.when(ranked.part.from)} · {format.duration(ranked.part.seconds())} · {outcome(ranked.drive)}"
    </small>
  </button>
}

// The drive's own piece of the strip, on a scale where the longest drive fills the row.
view Makeup(part: Span) {
  longest = state.longest_drives.first() else return
  ledger = state.open.ledger

  <span class="makeup">
    for segment in ledger.segments_in(part) key segment.span.from {
      share = F64(ledger.odometer.distance(segment.span)) / F64(longest.tenths)
      <i class="is-{segment.category.name}" style.width="{percentage(share)}%"></i>
    }
  </span>
}

fn cause(drive: EmptyDrive) -> Text {
  trip = drive.last_trip else return "Before any ride"
  if drive.follows_long_stop { return "After {trip.name} and a long stop" }
  if not drive.starts_at_drop_off() { return "After {trip.name}, from the first reading" }
  if trip.destination.is_empty() {
    "After {trip.name}"
  } else {
    "After {trip.name} to {trip.destination}"
  }
}

fn outcome(drive: EmptyDrive) -> Text {
  trip = drive.next_trip else return "no pickup"
  if trip.origin.is_empty() { "then {trip.name}" } else { "then {trip.name} from {trip.origin}" }
}

import icons { Icon }
import ../pointer
import ../rules/axis { Axis }
import ../rules/viewer { Viewer }
import ../state
import ./period { Period }
import ./strip { Strip }

pub view Overview() {
  <section class="overview" aria-label="All the records">
    <div class="toolbar">
      <AxisSwitch/>
      <Period/>
      <p class="hint">
        "Drag along the strip to select, or click "
        if pointer.clicks_select_days(state.looking.whole) { "a day." } else { "a stretch." }
      </p>
    </div>
    <Strip
      id="whole"
      label="All the records"
      window={state.looking.whole}
      narrowest={0.006}
      on.selected={state.frame_selection()}
    />
  </section>
}

view AxisSwitch() {
  // These are the two ways to change a selection, and a flip needs neither.
  claim never uses Viewer.select
  claim before Viewer.new { false }

  <div class="segmented" role="group" aria-label="Axis">
    for axis in Axis.all {
      <button
        aria-pressed={axis == state.looking.axis}
        on.click={if axis != state.looking.axis { state.flip() }}
      >
        <Icon name={if axis == :hours { icons.clock } else { icons.gauge }}/>
        {axis.label}
      </button>
    }
  </div>
}

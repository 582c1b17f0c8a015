// The dock, which has the colors, the heat and the buttons.
import icons { Icon }
import ./commands { give }
import ./dial { Dial }
import ./help
import ./keys { key_for }
import ./presses
import ./report { Report }
import ./rules/flavor { Flavor }

pub view Dock(report: Report) {
  <div class="dock">
    <Sugars/>
    <Dial/>
    <Actions report={report}/>
  </div>
}

fn is_tap(event: PointerEvent) -> Bool {
  event.touch and 0.0 <= event.x <= event.width and 0.0 <= event.y <= event.height
}

// A browser sends no click for a tap while another finger is twirling. If it does send one, that
// pours no more, since the jar is already on its way.
view Sugars() {
  <div class="sugars" role="group" aria-label="Sugar">
    for flavor in Flavor.all {
      <button
        class="plain sugar {flavor.name}"
        aria-label="Pour {flavor.name}"
        data-tip="Pour {flavor.name}"
        data-tip-keys={key_for(flavor)}
        on.mousedown={presses.keep_space_twirling(event)}
        on.click={give(:act(:pour(flavor)))}
        on.pointerup={if is_tap(event) { give(:act(:pour(flavor))) }}
      ></button>
    }
  </div>
}

view Actions(report: Report) {
  <div class="actions">
    <button
      disabled={not report.has_cloud and not report.is_staying_open}
      on.click={give(:act(if report.is_staying_open { :close } else { :tear_open }))}
    >
      if report.is_staying_open { "Close it" } else { "Tear open" }
    </button>
    <button class="primary" disabled={not report.has_cloud} on.click={give(:act(:serve))}>
      "Serve"
    </button>
    <div class="icons">
      <IconButton
        label="Wipe down"
        icon={icons.brush_cleaning}
        data-tip-keys="W"
        disabled={report.is_open_or_closing}
        on.click={give(:request(:wipe_down))}
      />
      if report.has_vendor {
        <IconButton label="Take the stick" icon={icons.hand} on.click={give(:take_stick)}/>
      } else {
        <IconButton
          label="Watch the vendor"
          icon={icons.play}
          on.click={give(:request(:call_vendor))}
        />
      }
      <IconButton
        label="Start afresh"
        icon={icons.rotate_ccw}
        on.click={give(:request(:start_afresh))}
      />
      <IconButton label="How to play" icon={icons.circle_question_mark} on.click={help.open()}/>
    </div>
  </div>
}

view IconButton(label: Str, icon: icons.Drawing, ...button) {
  <button class="ghost icon" aria-label={label} data-tip={label} ...><Icon name={icon}/></button>
}

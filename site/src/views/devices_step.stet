import icons { Icon }
import widgets/menus
import ../desk
import ../rules/catalog { kind_label, new_device, question }
import ../rules/devices { Device, DeviceKind }
import ../rules/wording { habit_text, schedule_lines }
import ./device_editor { DeviceEditor }

pub view DevicesStep() {
  var editing: Device? = none

  <div class="devices" tabindex="-1">
    if desk.case.next_kind_to_ask_about() is some(kind) {
      <h3 class="say">"“{question(kind)}”"</h3>
      <div class="row">
        <button on.click={@editing = new_device(kind, desk.new_id())}>"Yes"</button>
        <button on.click={desk.change(case => case.ruled_out.push(kind))}>"No"</button>
      </div>
    }
    for device in desk.case.devices {
      <DeviceCard device={device} on.open={@editing = device}/>
    }
    <menus.Menu class="ghost">
      view label() { <Icon name={icons.plus}/>"Add a device" }
      for kind in DeviceKind.all {
        <menus.MenuItem on.click={@editing = new_device(kind, desk.new_id())}>
          {kind_label(kind)}
        </menus.MenuItem>
      }
    </menus.Menu>
  </div>
  if @editing is some(device) {
    <DeviceEditor key={device.id} device={device} on.close={@editing = none}/>
  }
}

table kind_icon(kind: DeviceKind) -> icons.Drawing {
  :phone       => icons.smartphone
  :work_laptop => icons.laptop
  :home_laptop => icons.house
  :tablet      => icons.tablet
  :other       => icons.monitor
}

view DeviceCard(device: Device, on.open) {
  <article class="device">
    <header>
      <Icon name={kind_icon(device.kind)}/>
      <strong>{device.name}</strong>
      <button
        class="ghost icon small"
        aria-label="Edit {device.name}"
        data-tip="Edit"
        on.click={on.open()}
      >
        <Icon name={icons.pencil}/>
      </button>
      <button
        class="ghost icon small"
        aria-label="Remove {device.name}"
        data-tip="Remove"
        on.click={desk.change(case => case.remove_device(device.id))}
      >
        <Icon name={icons.x}/>
      </button>
    </header>
    for i, line in schedule_lines(device.schedule) key i { <small class="muted">{line}</small> }
    for source in device.sources { <p>"{source.name}: {habit_text(source.habit)}"</p> }
  </article>
}

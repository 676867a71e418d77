// An editor for a battery's charging limits, which checks them against a tested ceiling.
import widgets/shortcuts
import widgets/toasts
import widgets/tooltips
import ./rules/firmware
import ./state/changes
import ./state/commands
import ./state/dialogs
import ./state/document
import ./state/dragging
import ./state/exporting
import ./state/files
import ./state/gestures
import ./state/keys
import ./state/probe
import ./state/requests
import ./state/selection
import ./state/shaping
import ./state/typing
import ./views/allowances_dialog { AllowancesDialog }
import ./views/axes_dialog { AxesDialog }
import ./views/cells
import ./views/editor { Editor }
import ./views/export_dialog { ExportDialog }
import ./views/files_dialog { FilesDialog }
import ./views/findings { Findings }
import ./views/help { HelpDialog }
import ./views/point_dialog { PointDialog }
import ./views/probe_dialog { ProbeDialog }
import ./views/scale_dialog { ScaleDialog }
import ./views/shapes { Hatching }
import ./views/slices { Slices }
import ./views/surface { SurfacePanel }
import ./views/top_bar { TopBar }

// These claims cover every handler, including any that's added later. A project is saved only by
// `commit`, which keeps every locked cell and changes the ceiling only while that's shown, by the
// Lock command, by the allowances' dialog, by Undo and Redo, or by opening a table or the sample.
// An export saves its step and its axis unit, and nothing else.
claim never uses Storage.set except [document.write]

claim never uses document.write except [
  document.save_step,
  document.go_back,
  document.go_forward,
  document.set_controller,
]

claim never uses document.save_step except [
  document.commit,
  document.set_locks,
  document.set_allowances,
  document.replace_table,
  document.start_over,
]

claim never uses document.set_locks except [shaping.toggle_locks]
claim never uses document.set_allowances except [allowances_dialog.AllowancesDialog]
claim never uses document.replace_table except [files.open]
claim never uses document.start_over except [files.restore_sample]
claim never uses document.set_controller except [exporting.download]

// A file for the controller leaves only by `offer_checked`, which claims that it was checked. Its
// text shows only in the preview, and only the tick box gives an agreement.
claim never uses Files.download except [files.offer]
claim never uses files.offer except [files.save, exporting.offer_checked]
claim never uses firmware.write except [exporting.offer_checked, export_dialog.Preview]
claim never uses Clipboard.write except [changes.copy_selection]
claim never uses exporting.agree except [export_dialog.AgreementBox]

// An entry is dropped only by Escape, by a click on another cell or by another tab's save.
claim never uses typing.drop except [keys.escape, typing.keep_or_drop, document.follow_other_tab]
claim never uses typing.keep_or_drop except [gestures.press]
claim never uses gestures.press except [cells.TableCell]

// Whatever would leave an entry behind is reached only through code that ends the entry first.
claim never uses dialogs.open except [commands.perform, requests.edit_point]
claim never uses dragging.grab except [requests.grab_point]

claim never uses selection.go_to except [
  commands.perform,
  requests.paste,
  requests.show_table,
  requests.extend_selection,
  requests.grab_point,
  requests.pin,
  requests.inspect,
  requests.restore_sample,
  files.open,
  keys.press_in_table,
  keys.press_in_entry,
  gestures.press,
  gestures.double_click,
]

// While it's open, its cells are the ones that are shown and selected, and no dialog covers them.
tested claim if typing.entry is some(entry) {
  entry.layer == selection.layer and entry.range == selection.range and dialogs.current is none
}

view Page() {
  var listener = shortcuts.Listener()

  fn press(event: KeyEvent) {
    // The keys take over from a pointer that's resting on the margin map.
    probe.hover(none)
    if event.key == "Escape" { keys.escape(event) }
    if @listener.press(event, commands.bindings) is some(command) {
      requests.run(command)
    } else if event.target_is_self {
      // The table also gets the keys when nothing has the focus.
      keys.press_in_table(event)
    }
  }

  fn paste(event: TextEvent) {
    if not event.in_text_field and dialogs.current is none { requests.paste(event.text) }
  }

  <div
    class="app"
    on.keydown={press(event)}
    on.paste={paste(event)}
    on.mousedown={if event.button == 0 { typing.keep_or_hold_after_click() }}
  >
    <TopBar/>
    if document.is_unreadable {
      <p class="alert warning" role="alert">
        "What this browser had saved couldn't be read, so this is the sample."
      </p>
    }
    <main>
      <div class="column"><Editor/><Slices/></div>
      <div class="column"><SurfacePanel/><Findings/></div>
    </main>
    <OpenDialog/>
    <Hatching/>
    <toasts.ToastList/>
    <tooltips.Tooltips/>
  </div>
}

view OpenDialog() {
  open = dialogs.current else return

  match open {
    :scale => <ScaleDialog/>
    :point(side, index) => <PointDialog side={side} index={index}/>
    :axes => <AxesDialog/>
    :probe => <ProbeDialog/>
    :allowances => <AllowancesDialog/>
    :files => <FilesDialog/>
    :export_table => <ExportDialog/>
    :help => <HelpDialog/>
    :palette => <shortcuts.Palette
      commands={commands.available}
      on.run={requests.run(value)}
      on.close={dialogs.close()}
    />
  }
}

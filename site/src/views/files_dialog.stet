import uploads
import ../rules/project { Layer }
import ../state/files
import ../state/requests
import ./forms { CancelButton, Modal }

pub view FilesDialog() {
  <Modal title="Open and save tables" is_wide>
    <p>
      "A table is a CSV file in amps, with charge levels along the top and temperatures down the "
      "left, both increasing. A blank cell in the ceiling is untested. Locks aren't kept in a file."
    </p>
    <div class="columns">
      for layer in Layer.all { <TableFile layer={layer}/> }
    </div>
    <footer>
      <button class="ghost" on.click={requests.restore_sample()}>"Bring back the sample"</button>
      <CancelButton label="Close"/>
    </footer>
  </Modal>
}

view TableFile(layer: Layer) {
  live name = layer.label.lower_ascii()

  fn open_first(chosen: [File]) { files.open(chosen.first() else return, layer) }

  <uploads.DropZone id="drop-{layer.name}" class="empty" on.files={open_first(value)}>
    <h3>{layer.label}</h3>
    <p>"Drop a CSV file here"</p>
    <div class="row">
      <uploads.FileButton
        aria-label="Open a {@name}"
        accept=".csv,.tsv,.txt"
        multiple={false}
        on.files={open_first(value)}
      >
        "Open"
      </uploads.FileButton>
      <button aria-label="Save the {@name}" on.click={files.save(layer)}>"Save"</button>
    </div>
  </uploads.DropZone>
}

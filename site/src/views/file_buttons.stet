// Starting afresh, and moving an assemblage between this browser and a file.
import icons { Icon }
import json
import uploads
import widgets/dialog
import widgets/toasts
import ../rules/assemblage { Assemblage }
import ../workspace

pub view FileButtons() {
  <button class="ghost" on.click={await replace_with(Assemblage(), "Start a new assemblage?")}>
    <Icon name={icons.file_plus}/>"New"
  </button>
  <uploads.FileButton
    class="ghost"
    accept=".json"
    multiple={false}
    on.files={for file in value { open_file(file) }}
  >
    <Icon name={icons.folder_open}/>"Open"
  </uploads.FileButton>
  <button class="ghost" on.click={save_copy()}><Icon name={icons.download}/>"Save a copy"</button>
}

fn save_copy() {
  Files.download(
    Files.from_bytes("assemblage.json", "application/json", json.encode(workspace.work))
  )
}

action open_file(file: File) {
  queue if running

  text = await Files.read_text(file) else ""
  opened = json.try_decode<Assemblage>(text) else {
    toasts.show("{Files.name(file)} isn't an assemblage that this page saved.", kind: :error)
    return
  }

  await replace_with(opened, "Open {Files.name(file)}?")
}

// Undo doesn't outlast a reload, so this asks first.
fn replace_with(other: Assemblage, question: Str) {
  detail = "This replaces the vessels that are here now. To keep them, save a copy first."
  if workspace.work.vessels.is_empty()
      or await dialog.confirm(question, detail: detail, accept: "Replace", is_destructive: true) {
    workspace.start_over(other)
  }
}

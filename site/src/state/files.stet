// Opens and saves either table as CSV, in amps.
import browser
import widgets/toasts
import ../rules/input { Refusal }
import ../rules/project { Layer, Project }
import ../rules/sheet
import ./dialogs
import ./document
import ./news
import ./selection
import ./typing

// The largest table takes about 20 KB, so a file that's past this is something else.
const max_bytes = 1_000_000

pub action open(file: File, layer: Layer) {
  queue if running

  name = Files.name(file)
  if Files.size(file) > max_bytes { return turn_down(name, "It's too large to be a table.") }
  text = await Files.read_text(file) else return turn_down(name, "It isn't UTF-8 text.")
  if not typing.keep_or_hold() {
    return turn_down(name, "What's being typed isn't a current.")
  }

  next = replacing(document.current, layer, text) catch Refusal(refusal) {
    return turn_down(name, refusal.reason)
  }

  has_changed = document.replace_table(layer, next)
  show_outcome(has_changed, layer, "Opened {name} as the {layer.label.lower_ascii()}.")
}

fn replacing(project: Project, layer: Layer, text: Str) -> Project {
  match layer {
    :limits => Project { ..project, limits: sheet.read_limits(text) }
    :ceiling => Project { ..project, ceiling: sheet.read_ceiling(text) }
  }
}

fn turn_down(name: Str, reason: Str) {
  toasts.show("{name} wasn't opened. {reason}", kind: :error, duration: 12s)
}

pub fn restore_sample() {
  show_outcome(document.start_over(), :limits, "Brought back the sample.")
}

fn show_outcome(has_changed: Bool, layer: Layer, message: Str) {
  dialogs.close()
  news.report(has_changed, "{message} Undo takes that back.")
  selection.start_in(layer)
}

pub fn save(layer: Layer) {
  claim before offer(_, text) { text == sheet.write(document.current.texts(layer)) }

  name = if layer == :limits { "limit-map-amps.csv" } else { "tested-ceiling-amps.csv" }
  offer(name, sheet.write(document.current.texts(layer)))
}

// Every download goes through here.
pub fn offer(name: Str, text: Str) { Files.download(File([text], name)) }

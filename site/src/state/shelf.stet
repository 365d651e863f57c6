// Whole guides: keeping one as a file, opening one, and starting again.
import json
import widgets/dialog
import widgets/toasts

import ../rules/guide { Guide }
import ../wording
import ./desk
import ./notebook
import ./planning
import ./store

pub fn replace_guide(replacement: Guide) {
  notebook.close()
  store.change(guide => guide = copy replacement)
  desk.turn_to_chapter(1)
  planning.plan_by(0)
}

pub fn download() {
  name = "{wording.book_title(store.saved.cover.title)}.json"
  Files.download(Files.from_bytes(name, "application/json", json.encode(store.saved)))
}

pub action open(file: File) {
  skip if running

  text = await Files.read_text(file) else ""
  guide = json.try_decode<Guide>(text) else return toasts.show(
    "{Files.name(file)} isn’t a guide that this page can read.",
    kind: :error,
  )
  is_wanted = await dialog.confirm(
    "Open the guide to {wording.book_title(guide.cover.title)}?",
    detail: "It takes the place of the guide that’s here now.",
    accept: "Open it",
  )
  if is_wanted { replace_guide(guide) }
}

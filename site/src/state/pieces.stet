// Adding and removing pieces, with the selection kept in step.
import widgets/toasts
import ../rules/additions
import ../rules/edits { Piece }
import ../rules/hall { Pew, Speaker }
import ../rules/plan { max_pews, max_speakers }
import ./session
import ./store

const no_more_speakers = "A plan can have up to {max_speakers} speakers."
const no_more_pews = "A plan can have up to {max_pews} pews."

pub fn add_speaker() {
  select_new(store.change(plan => additions.add_speaker(edit plan)), no_more_speakers)
}

pub fn mirror_speaker(speaker: Speaker) {
  select_new(store.change(plan => additions.mirror_speaker(edit plan, speaker)), no_more_speakers)
}

// It's modeled on the selected pew, so pressing the button again and again builds a block.
pub fn add_pew() {
  model: Pew? = if session.selection is some(:pew(id)) { store.saved.pew(id) } else { none }
  select_new(store.change(plan => additions.add_pew(edit plan, model: model)), no_more_pews)
}

pub fn remove_selected() {
  piece = session.selection else return
  if piece == :pulpit { return }

  session.select(none)
  store.change(plan => additions.remove(edit plan, piece))
}

fn select_new(added: Piece?, refusal: Str) {
  if added is some(piece) { session.select(piece) } else { toasts.show(refusal, kind: :warning) }
}

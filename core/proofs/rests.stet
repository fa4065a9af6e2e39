// Why the meter learns only at rest.
part of history

// What a new entry has to meet, for the rules about learning to go on holding.
pub proof fn keeps_learning_at_rest(history: History, entry: Entry, readings: [Reading]) {
  spec later = history.followed_by(entry)

  require history.learns_only_at_rest() and later.is_true_to_frames() and later.notices_losses()
  require later.has_readings(readings)
  require not later.learns_at(history.entries.size)
    or zeroing.ends_in_rest(readings, entry.rest_length())

  claim later.learns_only_at_rest() and later.is_never_zeroed_by_pressing()

  prove every at in 0..history.entries.size {
    if history.ends_rest(at) { later.ends_rest(at) }
  }
}

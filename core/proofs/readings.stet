// Why what's proved of the readings and the points holds of what the chips sent.
part of history

pub spec fn Entry.stamps(self) -> Ticks { Ticks { strain: @strain.stamp, angle: @angle.stamp } }

pub spec fn History.has_readings(self, readings: [Reading]) -> Bool {
  readings.size == @entries.size
    and every i in 0..readings.size { readings[i] == @entries[i].reading }
}

// The losses that the chips' stamps show are among those that the track has marked.
pub proof fn marks_losses(history: History, track: Track, sheet: Sheet) {
  require history.is_tracked_by(track) and history.is_in_order() and history.notices_losses()
  require if track.is_in_order() { track.marks_losses() and sheet.marks_losses_in(track) }

  claim track.is_in_order() and history.has_losses_marked_in(track.strokes)
  claim history.has_losses_marked_on(sheet)
}

// Replaces a packed update with an undo, a narrowed update or a snapshot.

part of packed

pub fn Packed.replace_with_undo(edit self, shape: Shape, update: [u8], record: [u8]) {
  spec changes = unpacked(shape, update)
  proved require is_well_formed(shape, update),
    is_undoable(shape, changes, record),
    @has_room_for(shape)
  claim @holds(shape, undo_of(shape, changes, record)), @is_valid_for(shape)
  claim never panics
  claim terminates

  @size = undo.write(shape, update, record, edit @buffer)
  proof undo_is_accepted(shape, changes, record)
}

// Returns whether any change is left.
pub fn Packed.replace_with_narrowed(edit self, view: Projection, update: [u8]) -> Bool {
  spec narrowed = meaning.kept(view, unpacked(view.whole, update))
  proved require is_well_formed(view.whole, update), @has_room_for(view.shown)
  claim @holds(view.shown, narrowed), @is_valid_for(view.shown)
  claim result == meaning.has_change(view.shown, narrowed)
  claim never panics
  claim terminates

  (size, has_change) = write_narrowed(view, update, edit @buffer)
  @size = size
  has_change
}

pub fn Packed.replace_with_snapshot(edit self, view: Projection, record: [u8]) {
  proved require record.size == view.whole.record_size, @has_room_for(view.shown)
  claim @holds(view.shown, snapshot_of(view, record)), @is_valid_for(view.shown)
  claim never panics
  claim terminates

  @size = write_snapshot(view, record, edit @buffer)
}

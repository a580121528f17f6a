// Older pages saved in the area :local, where a killed browser loses its last minute. The area
// :unsent outlasts that.
import page { StorageArea }

// Moves an older page's save to :unsent, word for word, unless there's a newer one. Returns the
// area to play in, which is :local only if the save had to stay there.
//
// A crash can undo this move, and then it's made again. What the crash took from :unsent comes back
// a moment later, and wins.
pub fn carry_over(key: Str) -> StorageArea {
  if Storage.get(:unsent, key) is not none { return :unsent }
  text = Storage.get(:local, key) else return :unsent
  if Storage.set(:unsent, key, text) {
    _ = Storage.set(:local, key, none)
    return :unsent
  }

  // The areas share their room, so a large save has to make way for itself. It's only taken out of
  // a browser that has just shown that it would take it back.
  if not Storage.set(:local, key, text) { return :local }
  _ = Storage.set(:local, key, none)
  if Storage.set(:unsent, key, text) { return :unsent }
  _ = Storage.set(:local, key, text)
  :local
}

// A user's own claim, to go after every_call.piece.
pub fn advice_without(edit search: Search<Source, Item>, flooded: Source) -> Source? {
  claim if succeeds { result != flooded }

  search.pause(flooded)
  if search.advice() is :draw(advised) { advised } else { none }
}

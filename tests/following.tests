// A helper that several files of tests share.
import novelty { Search }

// Follows the advice as if no draw produced anything, and returns the sources that were drawn from.
pub fn draw_blanks(edit search: Search<Text, Text>, draws: Size) -> List<Text> {
  var drawn = List<Text>()
  while drawn.size < draws and search.advice() is :draw(source) {
    search.record(source, [])
    drawn.push(source)
  }

  drawn
}

// The helpers that several files of tests share.
import novelty { Search }

pub type Site = marsh | wood | shore

pub fn survey(sites: [Site], cutoff: F64 = 0.5, min_draws: Size = 1) -> Search<Site, Text> {
  var search = Search<Site, Text>.new(cutoff, optimism: 2.0)
  for site in sites { search.add_source(site, min_draws) }
  search
}

// Follows the advice as if no draw produced anything, and returns the sources that were drawn from.
pub fn draw_blanks<Source: Key + Copy + Owned>(
  edit search: Search<Source, Text>,
  at_most: Int = Int.max_value(),
) -> List<Source> {
  var drawn = List<Source>()
  while drawn.size < at_most and search.advice() is :draw(source) {
    search.record(source, [])
    drawn.push(source)
  }

  drawn
}

type Source = Text

fn source(letter: Char) -> Source { "{letter}" }

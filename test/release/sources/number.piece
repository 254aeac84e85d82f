type Source = Int

fn source(letter: Char) -> Source { Int(letter) }

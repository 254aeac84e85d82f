type Source = north | south

fn source(letter: Char) -> Source { if letter == 'A' { :north } else { :south } }

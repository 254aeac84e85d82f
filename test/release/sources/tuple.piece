type Source = (Bool, List<Text?>)

fn source(letter: Char) -> Source { (true, [none, "{letter}"]) }

type Item = Text

fn item(letter: Char) -> Item { "{letter}" }

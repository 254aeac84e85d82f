type Item = Int

fn item(letter: Char) -> Item { Int(letter) }

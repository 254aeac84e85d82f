type Item = leaf(Char) | branch(List<Item>)

fn item(letter: Char) -> Item { :branch([:leaf(letter)]) }

data Item { genus: Text, species: Int }

fn item(letter: Char) -> Item { Item { genus: "Carabus", species: Int(letter) } }

import ./messages { Message }

// All that the floor can say, with a diary or without.
pub fn floor_messages() -> List<Message> {
  messages.all() + messages.belongings.flat_map(belonging => messages.returns_of(belonging))
}

// Every word that the floor can say, once each.
pub fn floor_words() -> List<Text> {
  Set.of(floor_messages().flat_map(message => message.words)).keys()
}

const eight_nights: [u8] = embed "../test/eight_nights.txt"

// The first nights of diary No. 7, which was written by hand. It has up to eight.
pub fn sample_diary(night_count: Size) -> Text {
  paragraphs = eight_nights.utf8_lossy().trim().split_text("\n\n").map(part => "{part}")
  paragraphs[..night_count + 1].join("\n\n") + "\n"
}

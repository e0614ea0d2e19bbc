import ./messages

// Every word that the floor can say, once each.
pub fn floor_words() -> List<Text> {
  Set.of(messages.all().flat_map(message => message.words)).keys()
}

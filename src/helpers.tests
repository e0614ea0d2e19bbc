import ./messages { Message }

// All that the floor can say, with a diary or without.
pub fn floor_messages() -> List<Message> {
  messages.all() + messages.belongings.flat_map(belonging => messages.returns_of(belonging))
}

// Every word that the floor can say, once each.
pub fn floor_words() -> List<Text> {
  Set.of(floor_messages().flat_map(message => message.words)).keys()
}

test "each kind has a message of its own" {
  messages = FlawKind.all.map(kind => Flaw { kind, offset: 12 }.message())
  expect Set.of(messages).size == FlawKind.all.size
  expect messages.all(message => message.starts_with("at byte 12: "))
}

// Players' saves have these keys, and an entry that's under any other is passed over.
test "each kind of entry keeps its key" {
  facts: List<Fact> = [
    :opened,
    :shelved("", none),
    :turned_away,
    :titled(""),
    :draft([]),
    :wrap(92, []),
    :forgotten,
  ]
  keys = "opened order/x order/x title/x draft/x wrap/92/x forgotten/x".words().list()
  expect facts.map(fact => Entry { id: "x", fact }.key()) == keys.map(key => "entry/{key}")
}

test "a card's choices are read back under its own id, whatever its owner is called" (
  is_scraped: Bool,
  owner: Text,
  number: Size,
  choices: Choices,
) {
  id = CardId { is_scraped, owner: owner + each("", "/", "/1/2"), number, edges: "0.5 3" }
  all = AllChoices { by_card: Map.of_pairs([(id, choices)]) }
  expect json.decode<AllChoices>(json.encode(all)) == all
}

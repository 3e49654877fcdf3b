test "a survey comes back from its saved text as it was" (
  id: CloudId,
  launches: List<Launch>,
  trials: Layout,
  is_revealed: Bool,
) {
  var survey = Game(id)
  for launch in launches { _ = survey.send(launch) }
  survey.arrange(trials)
  if is_revealed { survey.blow_dust_away() }
  expect json.decode<Notebook>(json.encode(Notebook(survey))).replay() == survey
}

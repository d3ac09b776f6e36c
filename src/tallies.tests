import ./plain
import ./rounds { Rounds }

// That it rules out no classroom wrongly is proved. Missing one would make the audit panic.
test "the tallies rule out every model that has no classroom" (drawn: Rounds) {
  for request in drawn.requests() {
    for school in request.schools {
      items =
        plain.items_in(request.inventory).filter(item => plain.may_have(request, school, item))
      tallies = request.models.map((name, model) => {
        Tally { name, model, count: items.count(item => item.model == name) }
      })

      usable = tallies.filter(tally => not rule_out(request, school, tallies, tally))
      expect usable.map(tally => tally.name) == plain.usable_models(request, school, items)
    }
  }
}

// Why the clerk's warning never holds up a weighing that would clear a name.
part of audit

// If no reading could clear a name, then the true one doesn't.
pub proof fn keeps_suspect(audit: Audit, further: Weighing, name: Source) {
  require audit.weighings.size < comparisons.most_weighings
  require evidence.no_reading_clears(audit.books(), audit.weighings, further.filter)
  require further.weight == audit.sum_of_sacks(further.filter)
  require audit.books().suspects.has(name), explains_all(audit.books(), audit.weighings, name)
  claim explains_all(audit.books(), audit.weighings + [further], name)

  comparisons.culprit_explains(audit.depot, audit.weighings + [further])
  prove audit.depot.weigh(further.filter) == further.weight
  prove explains_all(audit.books(), audit.weighings + [further], audit.depot.culprit)
  evidence.keeps_both(
    audit.books(),
    audit.weighings,
    further.filter,
    name,
    audit.depot.culprit,
    further.weight,
  )
  prove further == Weighing { filter: further.filter, weight: further.weight }
}

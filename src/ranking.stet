// Chooses which facets to show.
import ./facets { Facet, keys_differ }
import ./filters { Filters }

// A shopper only takes in so many values, so a long tail of rare ones earns a facet nothing.
const values_at_a_glance = 10

// Returns the facets that are in use, and then up to `wanted` others that best divide the `total`
// results. One that can't narrow them is left out.
pub fn best(all: [Facet], chosen: Filters, total: Size, wanted: Size) -> List<Facet> {
  claim every facet in result { all.has(facet) }
  claim every facet in all { not chosen.has(facet.key) or result.has(facet) }
  claim if keys_differ(all) { keys_differ(result) }
  claim result.count(shown => not chosen.has(shown.key)) <= wanted

  // A facet that could narrow the results is only left out for want of room.
  claim every facet in all {
    if facet.entries.any(entry => 0 < entry.count < total) and not result.has(facet) {
      result.count(shown => not chosen.has(shown.key)) == wanted
    }
  }

  in_use = all.filter(facet => chosen.has(facet.key)).sorted_by(facet => facet.key[..])
  var others = all.filter(facet => not chosen.has(facet.key) and can_narrow(facet, total))
  others.sort_by(facet => (-score(facet, total), facet.key[..]))
  others.truncate(wanted)
  prove in_use.count(shown => not chosen.has(shown.key)) == 0
  prove others.count(shown => not chosen.has(shown.key)) == others.size
  in_use + others
}

fn can_narrow(facet: Facet, total: Size) -> Bool {
  facet.entries.any(entry => 0 < entry.count < total)
}

// How many results a shopper can expect to rule out with one choice. It's high if most results
// have the attribute, and they're spread evenly over its values.
fn score(facet: Facet, total: Size) -> F64 {
  counts = facet.entries.map(entry => entry.count).sorted()
  ruled_out = counts.last_items(values_at_a_glance).sum(count => count * (total - count))

  // The counts add up to more than the total if a product can have several values.
  F64(ruled_out) / F64(max(total, counts.sum()))
}

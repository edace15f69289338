# Notes

## Open questions about the spec
- **Who are managers and clerks?** The spec has no accounts. Here each has a token that the operator
  sets, and shoppers need none. A manager may also do a clerk's work.
- **What if a manager's change doesn't suit the products that are already there,** as when an
  attribute that's in use is detached? Here it's refused, since the other choice is to erase what
  clerks entered.
- **Can two categories mean different things by one attribute?** Here they can't. An attribute is
  defined once and attached where it's wanted, so that a search over several categories can count it.

## Rules that must always hold
1. Another choice in the same facet never loses me a product, and a choice in a new facet never adds
   one.
2. The count beside a value is the number of products that have it and pass all my other filters.
3. Numeric bands never overlap, and every matching product that has the number is in one of them.
4. If nothing matches and I drop what's suggested, I get as many products as I was told, and never
   none.
5. A category has every attribute of the categories above it, and is never inside itself.
6. Every product fits its category: it has what's required, and nothing that the category lacks or
   an attribute doesn't allow. No change to the tree or an attribute breaks that.
7. Only managers change the tree and the attributes, only staff change products, and a change that
   was acknowledged survives a crash.

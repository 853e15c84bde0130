# Notes

## Open questions
SPEC.md is silent on these. Each has the answer that the service gives today.

- **Can an invalid example clash with a valid one?** It has no structure, but a listener who hears
  the same words called right and wrong is misled. So that holds a release. Two invalid examples
  never clash.
- **Is the spelling of a name part of a structure?** Only as far as it can be heard. `Total + 1` and
  `total + 1` have one structure. `f(a_b, c)` and `f(a, b_c)` have two.
- **Are homophones "spoken identically"?** No. Spoken forms are compared as written words, so `4`,
  `four` and `for` differ until a contributor gives them one spoken name.
- **Which are the "older examples"?** Those that any earlier edition published as valid. One that
  has become ambiguous still parses, so it isn't listed.
- **Who is a contributor?** Anyone may sign up, but only those whom a maintainer appoints may see or
  edit the draft. Editions are public.

## Rules that must always hold
1. Every example published as valid has exactly one parse under that edition's grammar, and every
   invalid one has none.
2. No edition has two examples with different structures that are spoken identically, unless a
   maintainer recorded an exception for those very examples.
3. An edition is the draft that its maintainer reviewed, and it never changes afterward.
4. An edition lists every older example that no longer parses, and none that still does.
5. Only contributors edit the draft. Only maintainers record exceptions and release editions.
6. Every published example has a spoken version, and no symbol is left out of it unless a
   contributor made that symbol silent.

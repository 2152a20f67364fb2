# Reviews

## 2027-01-06, at 64c0f76

**No bug found.** All of this was tried from a separate program that imports the package.

- 200,000 random inputs of up to 13 items, against trying every pairing, and 20,000 of up to 300,
  against solving with the tie-break scaled into the weights. They had both goals, many ties,
  repeated pairs, required items, costs and earlier pairs. The small ones had weights at the limits.
- On those: an answer given back, shuffled lists, repeated and ignored earlier pairs, and the same
  reason with and without earlier pairs. On up to 10 items, a reason's members were as NOTES.md says.
- 100,000 inferior pairings, with certificates altered to extreme values. All were rejected.
- Eleven types of item, such as Str, lists, optionals, a recursive variant and Decimal. Weights at
  the limit and one beyond it. README.md's examples, the ticket's case 8, and an importer's release
  with `claim never panics`.
- The times of `solve` and `solve_keeping` on 25 shapes: unchanged, after withdrawals, with the
  items shuffled, and with some or scattered earlier pairs.

### For the owner to decide
These are gaps that README.md or NOTES.md names, so they aren't counted as bugs. Each time is from
one run, with up to three others going at once. `allowed_pairs` is in bench/shapes.stet.

1. **A large mesh can take minutes just because of its items' order.** NOTES.md asks only the cubic
   bound of sparse inputs. But README.md blames slow meshes on the weights and recommends
   `:most_weight`, and these have equal weights and that goal. Should a mesh tool have to sort its
   triangles first?

   | `solve` on `allowed_pairs(:jittered, n, 1)` | n = 1,000,000 | n = 2,000,000 |
   |-|-:|-:|
   | The items 0..n in order | under 1 s | 2 s |
   | The same items, shuffled by `random.new(9)` | 51 s | 160 s |
   | In order, with a random 1% of the triangles removed | 33 s | not tried |

2. **Earlier pairs can multiply the time, even when nothing has changed.** Both of these have
   `:most_pairs` and random weights, and the times vary a lot with the weights that are drawn.
   - A chain of triangles that share corners, with 1,000,001 items and weights up to 1,000. `solve`
     takes 6 s, and giving its answer back to `solve_keeping` takes 50 s.
   - 160,000 triangles that all share one item, with weights up to 1,000,000. `solve` takes under
     2 s, and giving back a random half of its answer takes 45 s.

3. **`verify_with` ignores a cost for a misspelled item.** Take Ada–Ben 2 and Ben–Cyd 1, and
   `solve`'s answer Ada–Ben with its certificate. With a cost of 5 for "Cyd", it's rightly rejected.
   With that cost for "Cid", `solve_with` refuses the input, but `verify_with` accepts the pairing.
   So an arbiter's typo can pass an inferior draw. NOTES.md says why, but README.md doesn't warn of it.

## 2027-01-06, at 4625da3

**No bug found.** This review looked where the one above didn't, again from a separate program.

- A checker in Python, written from README.md's conditions. It accepted 6,055 answers on up to 119
  items, many with weights and costs at the limits. It agreed with `verify_with` on 30,000 altered
  inputs and certificates, which included one best pairing with another's certificate, and with
  `verify_reason` on 15,000 altered reasons. Everything went through JSON and back.
- 3,945 reasons on up to 119 items, against the rank of a Tutte matrix. Each had exactly the members
  and the shared partners that NOTES.md says.
- The same 10,000 inputs in JavaScript and WebAssembly builds, which gave the native answers exactly.
- 500,001 items of nine kinds, most chosen to hash badly, such as multiples of 2^40 and texts that
  differ only in the middle. None took over 6 s.
- The times of `solve_with` on 676 inputs of 40,000 items: 13 shapes, with patterns of required items
  or of costs. Required items and reasons always took under 1 s. Costs didn't, as below.
- The demo's draw for nine rounds of 1,001 and 2,001 players, with a withdrawal and a redraw in each.
  Every bye went to a lowest scorer who hadn't had one, and no draw took over 4 s.
- The work with large costs on every pair of 513 and then 1,025 items. It grew less than 8 times.

### For the owner to decide
1. **Costs that are much larger than the weights make a modest mesh take minutes.** A mesh tool gets
   this if all merges are equally good and each triangle has a cost, such as its area, for being left
   out. The answers are right. It isn't counted as a bug only because you settled that sparse inputs
   need just the cubic bound. But you were shown a contrived chain then, and README.md's only mesh
   with costs does a million triangles in seconds. Does that decision still stand?

   The items are 0..n in order, the pairs are `allowed_pairs(:mesh, n, 1)` from bench/shapes.stet,
   and the goal is `:most_weight`. Each item's cost is the next `below(c)` of `random.new(5)`. Each
   time is from one run, with up to three others going at once.

   | n | c | `solve` | `solve_with` |
   |-:|-:|-:|-:|
   | 20,000 | 1,000,000 | 0.02 s | 10 s |
   | 80,000 | 1,000,000 | 0.08 s | 264 s |
   | 500,000 | 100 | 0.7 s | 228 s |
   | 500,000 | 1,000 | 0.7 s | stopped after 450 s |

   Here `solve` pairs every item, so its answer is already a best one under those costs. The weights
   needn't be equal: the second row takes 51 s with weights of 1 to 100. Dense inputs slow down too.
   Every pair of 2,001 at weight 1, with that row's costs, takes 65 s, and under 1 s without them.

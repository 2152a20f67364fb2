# Reviews

## 2027-01-06, at 64c0f76

**No bug found.** All of this was tried from a separate program that imports the package.

- 200,000 random inputs of up to 13 items, against trying every pairing, and 20,000 of up to 300,
  against solving with the tie-break scaled into the weights. They had both goals, many ties,
  repeated pairs, required items, costs and earlier pairs. The small ones had weights at the limits.
- On those: an answer given back, shuffled lists, repeated and ignored earlier pairs, and the same
  reason with and without earlier pairs. On up to 10 items, a reason's members were as NOTES.md says.
- 100,000 inferior pairings, with certificates altered to extreme values. All were rejected.
- Eleven types of item, such as Str, lists, optionals, a recursive variant and Decimal. Weights at
  the limit and one beyond it. README.md's examples, the ticket's case 8, and an importer's release
  with `claim never panics`.
- The times of `solve` and `solve_keeping` on 25 shapes: unchanged, after withdrawals, with the
  items shuffled, and with some or scattered earlier pairs.

### For the owner to decide
These are gaps that README.md or NOTES.md names, so they aren't counted as bugs. Each time is from
one run, with up to three others going at once. `allowed_pairs` is in bench/shapes.stet.

1. **A large mesh can take minutes just because of its items' order.** NOTES.md asks only the cubic
   bound of sparse inputs. But README.md blames slow meshes on the weights and recommends
   `:most_weight`, and these have equal weights and that goal. Should a mesh tool have to sort its
   triangles first?

   | `solve` on `allowed_pairs(:jittered, n, 1)` | n = 1,000,000 | n = 2,000,000 |
   |-|-:|-:|
   | The items 0..n in order | under 1 s | 2 s |
   | The same items, shuffled by `random.new(9)` | 51 s | 160 s |
   | In order, with a random 1% of the triangles removed | 33 s | not tried |

2. **Earlier pairs can multiply the time, even when nothing has changed.** Both of these have
   `:most_pairs` and random weights, and the times vary a lot with the weights that are drawn.
   - A chain of triangles that share corners, with 1,000,001 items and weights up to 1,000. `solve`
     takes 6 s, and giving its answer back to `solve_keeping` takes 50 s.
   - 160,000 triangles that all share one item, with weights up to 1,000,000. `solve` takes under
     2 s, and giving back a random half of its answer takes 45 s.

3. **`verify_with` ignores a cost for a misspelled item.** Take Ada–Ben 2 and Ben–Cyd 1, and
   `solve`'s answer Ada–Ben with its certificate. With a cost of 5 for "Cyd", it's rightly rejected.
   With that cost for "Cid", `solve_with` refuses the input, but `verify_with` accepts the pairing.
   So an arbiter's typo can pass an inferior draw. NOTES.md says why, but README.md doesn't warn of it.

# A way into the proofs
Nothing in this folder is compiled. It holds the lemmas that lead from what each stage of the code
claims to what the two calls promise. Each file begins with a comment that says what it shows.

## What to read first
To know what's promised, you needn't read this folder at all. Read the claims on the two calls in
../blobs.stet, and then what their words mean:

| Promise | It's stated by | In |
|-|-|-|
| The labels and the parts' table | `are_right_blobs` | ../output.stet |
| The labels themselves | `are_right_labels` | ../rules.stet |
| Each measurement, and the parents | `Shape`'s methods, and `are_right_parents` | ../shapes.stet |
| The list of holes | `LabeledImage.is_listing` | ../hole_rules.stet |
| The refusals | `is_right_refusal` | ../rules.stet |

To see why they hold, read these in order:
1. **../survey.stet** runs the stages, and `Survey.is_sound` gathers what's known after them.
2. **foreground.stet** relates the code's runs to the shapes that the promises speak of.
3. **table.stet** gets `are_right_blobs` from a sound survey. Its `blob_entry_is_right` cites a lemma
   for each measurement, so follow the one that you need.
4. **listing.stet** and then **entries.stet** do the same for the list of holes.

## Which files prove which promise
Start with the first file in a row, which draws on the others.

| Promise | Files |
|-|-|
| Pixels share a label just when a path joins them | whole, paths, regions |
| Labels run in order, only specks are discarded, and the areas add up | whole, areas |
| The center, and whether a part touches the edge | measure, series |
| The tilt and the elongation come from the part's own pixels | measure, pairs |
| The elongation is finite and at least 1 | limits, spread |
| The perimeter | outline, contacts |
| The number of holes | holes, peaks, crossing, sweep |
| The parent | parents, spaces, gaps |
| The filled area | filling, solid |
| The parent and the filled area, when no part has a hole | survey |
| Which holes are listed, their order, and the number with `out_of_holes` | listing, chosen, walled |
| A hole's measurements and offset | entries, alike |
| A hole's `covered` | entries, cover |

Four files serve many of those. layout and points find the run that has a pixel, totals adds up a
value a run at a time, and walks has facts about walking around a shape. The claims that a call
always ends, never panics, writes nothing else and gives the right refusal are proved from the code
and the claims beside it.

## The bundles that lemmas pass around
Each gathers some of the code's findings, and has an `is_sound` that says how they fit together.

| Bundle | It holds | In |
|-|-|-|
| `Foreground` | An image's runs, the regions that they make, and those regions' labels | foreground |
| `Layers` | A `Foreground`, and the `Background` with its gaps and spaces | spaces |
| `Enclosure` | `Layers`, one space, and a shape that may be that space's wall | spaces |
| `WalledShape` | One part's shape, its own runs, and the spaces between them | walled |
| `ChosenHoles` | A `WalledShape`, and the labels of its holes that are large enough to list | chosen |
| `PartHoles` | `ChosenHoles`, and the survey and the part that they come from | entries |

## Working here
`stet prove NAME` proves one function, and `stet prove --thorough` proves everything. A file that
begins with `part of` belongs to that module in the folder above, and uses its imports. Stet keeps
the proofs that took a long search in found/, so commit what it writes there.

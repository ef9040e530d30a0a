// A call's options, and the reasons why its arguments can be refused.

import ./image { BadImage }

pub data Options {
  // With 4, pixels touch if they share a side. With 8, they touch if they share a side or a corner.
  // Any other number is refused.
  connectivity: Int,
  // A region with fewer pixels than this is a speck, and is discarded.
  min_area: Int,
}

// Why a call was refused. The image is checked first, then the connectivity, and then the buffers,
// in the order in which they're passed.
pub type Problem =
  | bad_image(BadImage)
  // `labels` has fewer than width * height entries.
  | labels_too_short
  // There are more blobs than `table` has entries. This is how many there are.
  | out_of_labels(Int)
  // The connectivity is neither 4 nor 8.
  | bad_connectivity
  // There are more holes to list than `holes` has entries. This is how many there are.
  | out_of_holes(Int)

// The groups that are measured apart. Each volunteer says which one they're in.
pub type Vision =
  | typical
  | protan      // weak or missing red cones
  | deutan      // weak or missing green cones
  | tritan      // weak or missing blue cones
  | monochrome  // little or no color vision

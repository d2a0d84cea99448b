// Where a cheese can be kept, and what the air is like there.
import json { Json }

// `dampness` is added to a patch's resting moisture. Each half day, the patch goes one part in
// `slowness` of the way there.
pub table Place | title: Str    | noun: Str         | capacity: Int | dampness: Int | slowness: Int {
  open_shelf    | "Open shelf"  | "the open shelf"  | 4             | 0             | 20
  drying_room   | "Drying room" | "the drying room" | 2             | -100          | 5
  damp_box      | "Damp box"    | "the damp box"    | 1             | 250           | 20
}

pub Place is Json

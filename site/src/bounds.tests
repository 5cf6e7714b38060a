// Helpers that ask whether something is drawn within bounds.
import test_tabs { BoundingBox }

// These are in pixels from the window's top left corner. An edge that's left out is no limit.
pub data Bounds {
  left: F64 = F64.min_value(),
  top: F64 = F64.min_value(),
  right: F64 = F64.max_value(),
  bottom: F64 = F64.max_value(),
}

pub fn is_within(box: BoundingBox, bounds: Bounds) -> Bool {
  bounds.left <= box.x
    and box.x + box.width <= bounds.right
    and bounds.top <= box.y
    and box.y + box.height <= bounds.bottom
}

pub fn edges_of(box: BoundingBox) -> Bounds {
  Bounds { left: box.x, top: box.y, right: box.x + box.width, bottom: box.y + box.height }
}

pub fn window_of(width: Int, height: Int) -> Bounds {
  Bounds { left: 0.0, top: 0.0, right: F64(width), bottom: F64(height) }
}

// A window's top and bottom, for what may scroll sideways, as a hand does.
pub fn window_height(height: Int) -> Bounds { Bounds { top: 0.0, bottom: F64(height) } }

// From the top of the window down to this box.
pub fn above(box: BoundingBox) -> Bounds { Bounds { top: 0.0, bottom: box.y } }

test "a box is within its own edges, and not if it crosses any one of them" {
  box = BoundingBox { x: 10.0, y: 20.0, width: 30.0, height: 40.0 }
  (right, down) = each((-1.0, 0.0), (1.0, 0.0), (0.0, -1.0), (0.0, 1.0))
  expect is_within(box, edges_of(box))
  expect not is_within(BoundingBox { ..box, x: box.x + right, y: box.y + down }, edges_of(box))
}

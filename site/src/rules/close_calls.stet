// The shelves that a shutoff would only just suit, so that a small error in the estimate could
// spoil them.
import ./glazes { Load }
import ./shelves { Shelf }
import ./shutoff { Outlook }

// Each shelf is listed under the way that it could spoil.
pub data CloseCalls { underfired: List<Shelf> = [], overfired: List<Shelf> = [] }

pub fn CloseCalls.is_empty(self) -> Bool { @underfired.is_empty() and @overfired.is_empty() }

// The close calls if the kiln is held for this long, supposing that this suits every shelf.
pub fn after(forecasts: [Outlook; 4], load: Load, wait: Int) -> CloseCalls {
  claim every shelf: Shelf {
    (heat, inner) = (shutoff.heat_after(forecasts[Int(shelf)], wait), load[Int(shelf)].inner())
    result.underfired.has(shelf) == (heat < inner.least)
      and result.overfired.has(shelf) == (heat > inner.most)
  }

  heats = forecasts.map(outlook => outlook.heat + wait * outlook.gain)
  inners = [load[0].inner(), load[1].inner(), load[2].inner(), load[3].inner()]
  CloseCalls {
    underfired: Shelf.all.filter(shelf => heats[Int(shelf)] < inners[Int(shelf)].least),
    overfired: Shelf.all.filter(shelf => heats[Int(shelf)] > inners[Int(shelf)].most),
  }
}

// Finds room for arrowheads in a crowded picture.
import ./canvas { Place }

// An arrow runs from its joint's letter, at `tail`, to where its head belongs.
pub data Shaft { tail: Place, tip: Place }

spec fn is_near(a: Place, b: Place) -> Bool {
  -2 <= a.column - b.column <= 2 and -2 <= a.row - b.row <= 2
}

// Where each head goes, on a sheet of this size. It may cover a snapped pole's ×, but not the last.
pub fn head_places(
  shafts: [Shaft],
  letters: [Place],
  crosses: [Place],
  columns: Int,
  rows: Int,
) -> List<Place> {
  claim result.size == shafts.size
  claim every at, head in result { is_near(head, shafts[at].tip) and not result[..at].has(head) }
  claim every head in result { not letters.has(head) }
  claim crosses.is_empty() or any cross in crosses { not result.has(cross) }

  tips = shafts.map(shaft => shaft.tip)
  kept: Place? = crosses.first_where(cross => not tips.has(cross)) else crosses.first()
  var heads = List<Place>(), taken = letters + crosses + tips
  for shaft in shafts {
    invariant if kept is some(cross) { taken.has(cross) and not heads.has(cross) }

    is_blocked = letters.has(shaft.tip) or heads.has(shaft.tip) or shaft.tip == kept
    head = if is_blocked { beside_tip(shaft, taken, columns, rows) } else { shaft.tip }
    heads.push(head)
    taken.push(head)
  }

  heads
}

// The free place that's nearest the tip. On a tie, the arrow gets shorter.
fn beside_tip(shaft: Shaft, taken: [Place], columns: Int, rows: Int) -> Place {
  claim is_near(result, shaft.tip) and not taken.has(result)

  var free = List<Place>()
  for row in max(shaft.tip.row - 2, 0)..min(shaft.tip.row + 3, rows) {
    for column in max(shaft.tip.column - 2, 0)..min(shaft.tip.column + 3, columns) {
      place = Place { column, row }
      if not taken.has(place) { free.push(place) }
    }
  }

  free.min_by(place => (squared_gap(place, shaft.tip), squared_gap(place, shaft.tail)))
    else panic("a kite's points are too far apart for their marks to fill so much room")
}

// A character is about twice as tall as it's wide.
fn squared_gap(a: Place, b: Place) -> Int {
  (across, down) = (a.column - b.column, 2 * (a.row - b.row))
  across * across + down * down
}

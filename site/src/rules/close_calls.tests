import ./advice { advise, celadons, held }
import ./glazes { Glaze }
import ./heatwork

// A shelf of celadon that would end with this much after a hold of three minutes.
fn ending_with(heat: Int) -> Outlook {
  Outlook { heat: heat - 3 * 1000, gain: 1000, wanted: Glaze.celadon.wanted() }
}

test "a shelf that's just 4 °C inside its range isn't a close call, and one that's any nearer is" {
  (low, high) = (heatwork.of_rating(1264), heatwork.of_rating(1290))
  forecasts = [ending_with(low - 1), ending_with(low), ending_with(high), ending_with(high + 1)]
  expect after(forecasts, celadons, 3) == CloseCalls { underfired: [:top], overfired: [:bottom] }
}

// The claim on `advise` compares heatwork, and this holds it to degrees on the scale of cone
// ratings.
test "every glaze's close calls are the 4 °C at each end of its range" {
  glaze = each(glazes.every_range() + glazes.built_in)
  expect heatwork.rating(glaze.inner().least).is_near(F64(glaze.from().celsius + 4), 1e-6)
  expect heatwork.rating(glaze.inner().most).is_near(F64(glaze.to().celsius - 4), 1e-6)
}

// Five readings of 1260 °C leave celadon's window from 10 to 84 minutes off, and 4 °C inside is
// 24 × e^(4/24) - 14, or 14.4.
test "a hold that the gas cuts short is judged at its end" {
  (gas_left, named) = each((15, 0), (14, 4), (10, 4), (9, 0))
  var notebook = held(20, 954 - gas_left)
  for _ in 0..5 { notebook.record(:reading(1260)) }
  close = advise(notebook, celadons).close_calls
  expect close.underfired.size == named and close.overfired.is_empty()
}

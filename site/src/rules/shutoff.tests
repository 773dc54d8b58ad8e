// A shelf that gains 10 a minute, and that's suited by these shutoff times.
fn suited(opens: Int, closes: Int) -> Outlook {
  Outlook {
    heat: 1000,
    gain: 10,
    wanted: Bounds { least: 1000 + 10 * opens, most: 1000 + 10 * closes },
  }
}

test "a window is the whole minutes that leave a shelf within its range" {
  wanted = Bounds { least: 125, most: 199 }
  expect Outlook { heat: 100, gain: 10, wanted }.window() == Window { opens: 3, closes: 9 }
  expect Outlook { heat: 200, gain: 10, wanted }.window() == Window { opens: -7, closes: -1 }
}

test "it aims a third of the way through the times that suit every shelf" {
  chosen = plan([suited(5, 40), suited(10, 60), suited(0, 45), suited(8, 50)])
  expect chosen.wait == 20 and chosen.suits_all()
}

test "it says now once that point has passed" { expect plan([suited(-20, 5); 4]).wait == 0 }

test "one shared minute is enough" {
  chosen = plan([suited(0, 12), suited(12, 30), suited(3, 20), suited(3, 20)])
  expect chosen.wait == 12 and chosen.suits_all()
}

test "it gives up one shelf to save three" {
  chosen = plan([suited(0, 11), suited(12, 30), suited(12, 40), suited(18, 50)])
  expect chosen.wait == 22 and not chosen.suits_all()
  expect chosen.shelves(:overfired) == [Shelf.top] and chosen.shelves(:underfired).is_empty()
}

test "in a tie, it underfires" {
  chosen = plan([suited(0, 9), suited(0, 9), suited(20, 30), suited(20, 30)])
  expect chosen.wait == 3 and chosen.shelves(:underfired) == [Shelf.lower, Shelf.bottom]
}

test "it can name shelves that suffer in opposite ways" {
  chosen = plan([suited(-9, -1), suited(2, 8), suited(2, 8), suited(30, 40)])
  expect chosen.shelves(:overfired) == [Shelf.top] and chosen.shelves(:underfired) == [Shelf.bottom]
}

test "when every shelf is past saving, it says now" {
  chosen = plan([suited(-9, -1); 4])
  expect chosen.wait == 0 and chosen.shelves(:overfired).size == 4
}

test "a deadline that the best time meets changes nothing" {
  expect plan([suited(10, 40); 4], deadline: 20) == plan([suited(10, 40); 4])
}

test "with the best time out of reach, it goes on to the deadline" {
  expect plan([suited(10, 40); 4], deadline: 12).wait == 12
  expect plan([suited(10, 40); 4], deadline: 9).wait == 9
  expect plan([suited(-40, 12), suited(20, 50), suited(20, 50), suited(20, 50)], deadline: 12).wait
    == 12
}

test "it doesn't give up a shelf for others that the deadline won't let it reach" {
  outlooks = [suited(0, 9), suited(20, 50), suited(20, 50), suited(20, 50)]
  expect plan(outlooks).shelves(:overfired) == [Shelf.top]
  chosen = plan(outlooks, deadline: 19)
  expect chosen.wait == 3 and chosen.shelves(:mature) == [Shelf.top]
}

test "in a tie it goes on to the deadline, since a little more heat would save more" {
  outlooks = [suited(0, 9), suited(15, 50), suited(20, 50), suited(20, 50)]
  expect plan(outlooks, deadline: 19).wait == 19
}

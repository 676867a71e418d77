import ./allowances { Allowances }
import ./tables { at, ceiling_of }

fn moved(temperatures: [Int], charges: [Int]) -> Cutoffs? {
  ceiling = ceiling_of(temperatures, charges, [[9, 9], [9, 9]])
  cutoffs_of(Envelope(ceiling, Allowances { temperature: 20, charge: 30 }))
}

test "0 and 100 stay where they are as charge levels, and not as temperatures" {
  expect moved([0, 100], [0, 90]) == Cutoffs { first: at(2, 0), last: at(98, 87) }
  expect moved([0, 100], [10, 100]) == Cutoffs { first: at(2, 13), last: at(98, 100) }
}

test "cut-offs that meet or cross leave no reading, even at the ends of an axis's range" {
  expect moved(each([0, 4], [-100, -99], [199, 200]), [0, 100]) is none
  expect moved([0, 100], each([0, 3], [0, 1], [10, 16], [99, 100])) is none
}

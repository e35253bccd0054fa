// Which requests can be finalized, and what that would leave.
import ../../share/material { Stock }
import ../../share/voting { Standing }
import ../../src/decisions { Terms }
import ../../src/specimens { SpecimenFile }
import ../../src/summary { Summary }

pub fn terms_of(request: Summary) -> Terms {
  Terms { number: request.number, revision: request.revision }
}

pub fn is_ready(request: Summary) -> Bool {
  request.decision is none and request.standing.prospect() is :passes
}

// What finalizing these in order would leave, or none if one of them wouldn't pass at its turn.
pub fn left_by(file: SpecimenFile, numbers: [Int]) -> Stock? {
  var left = file.stock
  for number in numbers {
    request = try file.requests.first_where(it => it.number == number and it.decision is none)
    turn = Standing { ..request.standing, stock: left }
    if turn.prospect() is not :passes { return none }
    left = turn.passed_on()
  }

  left
}

// Readings whose figures are known, written as a browser keeps them.
import json
import ../reading { Reading }

// The first six slices of copper and gallium are the ones that textbook.tests fits a k to.
const first_pass_json = """
  \{"is_first":true,"passes":1.0,"bench_time":22.1,
  "motor":\{"steady":12},"is_by_hand":false,"band":\{"steady":24},
  "lengths":\{"fair":96,"fine":8,"superb":0},
  "copper":[19,22,24,34,47,43,50,55,60,65,81,1500],
  "gallium":[42,42,66,55,70,78,85,90,95,100,107,770],
  "boron":[45,30,25,25,25,25,25,25,25,25,25,0],
  "copper_fit":\{"found":[0.06,24]},"gallium_fit":\{"found":[0.17,24]}}
  """

const by_hand_json = """
  \{"is_first":false,"passes":3.5,"bench_time":80.0,
  "motor":"mixed","is_by_hand":true,"band":"mixed",
  "lengths":\{"fair":214,"fine":170,"superb":62},
  "copper":[0,0,1,0,2,3,5,9,20,60,400,1500],
  "gallium":[1,2,3,4,5,10,15,30,60,170,400,900],
  "boron":[100,60,40,30,25,20,15,10,0,0,0,0],
  "copper_fit":\{"missing":"later_melt"},"gallium_fit":\{"missing":"later_melt"}}
  """

pub fn first_pass() -> Reading {
  json.try_decode<Reading>(first_pass_json) else panic("unreadable")
}

pub fn by_hand() -> Reading {
  json.try_decode<Reading>(by_hand_json) else panic("unreadable")
}

test "a saved reading whose slices don't add up can't be read" {
  (right, wrong) = each((",1500]", ",1499]"), (",770]", ",771]"), ("[45,30,", "[75,"))
  expect json.try_decode<Reading>(first_pass_json.replace(right, wrong)) is none
}

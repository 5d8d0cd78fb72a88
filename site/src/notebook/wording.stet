// How a reading's settings and its k are put into words.
import ../melt { Dial }
import ../reading { Fit, Reading }

pub fn motor(reading: Reading, unit: Str = " mm/s") -> Text {
  if reading.is_by_hand { "by hand" } else { dial(reading.motor, unit) }
}

pub fn band(reading: Reading, unit: Str = " mm") -> Text { dial(reading.band, unit) }

fn dial(setting: Dial, unit: Str) -> Text {
  match setting {
    :steady(amount) => "{amount}{unit}"
    :mixed => "mixed"
  }
}

pub fn fit(outcome: Fit) -> Text {
  match outcome {
    :found(k, _) => "The textbook's curve for k = {k}"
    :missing(why) => "No k: {why.reason}"
  }
}

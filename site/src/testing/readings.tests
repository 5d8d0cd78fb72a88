// Reads the notebook's table off the page.
import test_tabs { BrowserTab, css }
import ../assay { Purity }

// The words in each cell of a row. `lengths` has those at 99.9%, 99.97% and 99.99%.
pub data Listed {
  slab: Text,
  passes: Text,
  bench_time: Text,
  motor: Text,
  band: Text,
  lengths: List<Text>,
  run_by: Text,
  k: Text,
}

// The newest is first. This opens the notebook if it's closed, and leaves it as it was.
pub fn read_notebook(tab: BrowserTab) -> List<Listed> {
  is_closed = tab.count(css(".notebook")) == 0
  if is_closed { tab.click("Notebook") }
  rows = tab.texts(css(".readings td")).chunks(10).map(cells => row_of(cells))
  if is_closed { tab.click("Close") }
  rows
}

fn row_of(cells: [Text]) -> Listed {
  [slab, passes, bench_time, motor, band, fair, fine, superb, run_by, k] = cells else {
    panic("a row should have ten cells")
  }

  Listed { slab, passes, bench_time, motor, band, lengths: [fair, fine, superb], run_by, k }
}

pub fn Listed.length(self, purity: Purity) -> Text { @lengths[Int(purity)] }
